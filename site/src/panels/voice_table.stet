// A table of the voices, which also puts the tide chart into words.
import fields
import extra/data_table { column }
import ../picture/voices
import ../rules/chart { Bar, bars_of }
import ../rules/pitch { name_of }
import ../rules/vents { Mouth }
import ../rules/water { cell_height }
import ../state/playback
import ../state/workshop
import ./letter_badge { LetterBadge }
import ./units { cubic_meters, meters }

// A row has what lasts. The cells that change with the water are drawn by `Now`.
pub data Row { voice: Size, heights: Text, notes: Text }
pub Row is fields.Fields

fn row_for(voice: Size) -> Row {
  bars = bars_of(workshop.instrument, workshop.instrument.voices[voice], playback.voicing)
  Row { voice, heights: heights_of(bars), notes: bars.map(bar => name_of(bar.note)).join(" ") }
}

fn heights_of(bars: [Bar]) -> Text {
  if bars.is_empty() { return "Never" }
  var spans = List<(Int, Int)>()
  for bar in bars {
    if spans.last() is some((_, top)) and top == bar.lowest {
      spans[spans.size - 1].1 = bar.highest + 1
    } else {
      spans.push((bar.lowest, bar.highest + 1))
    }
  }

  spans.map(((from, to)) => "{meters(from * cell_height)} to {meters(to * cell_height)}").join(", ")
}

pub view VoiceTable() {
  live rows = List.filled_by(workshop.instrument.voices.size, voice => row_for(voice))
  live columns = [
    column("voice", "Voice", width: 84, cell_class: "card-top", has_data: false),
    column("state", "Now", width: 190, cell_class: "card-top", has_data: false),
    column("note", "Note", width: 80, has_data: false),
    column("air", "Pocket", width: 100, cell_class: "wide-only", has_data: false),
    column("vent", "Vent", width: 90, cell_class: "wide-only", has_data: false),
    column("heights", "Awake from", sortable: false, cell_class: "wrap"),
    column("notes", "As the water rises", sortable: false, cell_class: "wrap wide-only"),
  ]
  live table = data_table.table(@rows, row => "{row.voice}", @columns)

  <section class="voices" aria-label="Voices">
    <data_table.Table
      table={@table}
      label="Voices"
      empty="No voices yet. A voice needs a sealed chamber with a vent."
    >
      view cell(row, field) {
        match field {
          "voice" => <Name voice={row.voice}/>
          "heights" | "notes" => "{@table.cell_text(row, field)}"
          else => <Now voice={row.voice} field={field}/>
        }
      }
    </data_table.Table>
    if @table.page_count > 1 { <data_table.Footer table={@table}/> }
  </section>
}

view Name(voice: Size) {
  mouth = workshop.instrument.voices.get(voice) else return

  <span class="name">
    <b style.--hue={voices.hue(voice)}>{voices.number(voice)}</b>
    if workshop.instrument.source_of(mouth) is :bay(letter) { <LetterBadge letter={letter}/> }
  </span>
}

view Now(voice: Size, field: Str) {
  mouth = workshop.instrument.voices.get(voice) else return

  if field == "state" {
    if playback.tone_at(mouth) is some(tone) {
      <span class="manner" style.--hue={voices.hue(voice)} style.--strength={tone.strength()}>
        if tone.manner == :hooting { "Hooting" } else { "Breathing" }
      </span>
    } else {
      <span class="asleep">{playback.state_at(mouth).label}</span>
    }
  } else if figure(mouth, field) is some(text) {
    {text}
  } else {
    <span class="asleep">"–"</span>
  }
}

// The note, the pocket or the vent. A voice that's asleep has none of them.
fn figure(mouth: Mouth, field: Str) -> Text? {
  if field == "note" { return playback.note_of(mouth).map(name_of) }
  :awake(volume, length) = playback.state_at(mouth) else return none
  if field == "air" { cubic_meters(volume) } else { meters(length * cell_height) }
}
