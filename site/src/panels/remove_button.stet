// The button that removes a shared coast, and its question.
import icons { Icon }
import widgets/dialog
import ../coasts/shelving { Listing }
import ../state/workshop

// If another coast is opened while it's asking, the button goes, and the question with it.
pub view RemoveButton(listing: Listing) {
  var is_asking = false

  task ask {
    run while @is_asking

    is_agreed = await dialog.confirm(
      "Remove “{listing.place.label()}”?",
      detail: "This forgets the coast and your changes to it, and can't be undone.",
      accept: "Remove",
      is_destructive: true,
    )

    if is_agreed {
      Window.focus("coast")
      workshop.remove(listing)
    }

    @is_asking = false
  }

  <button class="ghost" on.click={@is_asking = true}>
    <Icon name={icons.trash_2}/>"Remove this coast"
  </button>
}
