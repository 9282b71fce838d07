// How the organ works, and its keys.
import widgets/shortcuts
import ./toolbar

pub view Guide() {
  <footer>
    <section>
      <h2>"Seal it"</h2>
      <p>
        "When the sea covers a cave's door, the air inside becomes a pocket. A wall that hangs from the roof splits it in two as the water rises, and the halves join again as it falls."
      </p>
    </section>
    <section>
      <h2>"Vent it"</h2>
      <p>
        "Rising water pushes air out through a vent, and it hoots. Falling or very slow water only makes it breathe. A hatched pocket has no vent yet, and stays silent."
      </p>
    </section>
    <section>
      <h2>"Tune it"</h2>
      <p>
        "Four times the air sounds an octave lower, so a note climbs as its chamber fills. On the chart, the dashed lines are high and low water, and the shading shows how far the swells reach. Its pocket counts are for all water at one height."
      </p>
    </section>
    <section>
      <h2>"Sluice it"</h2>
      <p>
        "A sluice lets the sea through, but no air. Draw one across a passage, and the caves behind it become a bay, if they have no other opening under 12 m. The letter's card chooses which swells reach its bays, and how late. Half a swell late, one voice answers another."
      </p>
    </section>
    <section>
      <h2>"Hear it"</h2>
      <p>
        "Big chambers are too deep for a phone. Small speaker plays every note an octave up, so the tunes stay the same. This browser remembers the switch, and a link doesn't carry it."
      </p>
    </section>
    <details>
      <summary>"Keys"</summary>
      <shortcuts.Sheet commands={toolbar.commands}/>
      <p>
        "On the cliff, the arrows move, Space carves, and Shift with an arrow carves a line. On the chart, Up and Down move the tide."
      </p>
    </details>
  </footer>
}
