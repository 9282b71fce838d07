import ./picture/cutaway { Cutaway }

view Page() {
  <main class="dark">
    <header class="masthead">
      <hgroup>
        <h1>"Blowhole Organ Coast"</h1>
        <p>"Carve the cliff, and the sea will play it."</p>
      </hgroup>
    </header>
    <div class="stage">
      <Cutaway/>
    </div>
  </main>
}
