import widgets/shortcuts
import ./commands
import ./modal { Modal }
import ./person { Person }
import ./scenery { Awning, Puddle, Station }
import ./map { Signboard }

pub view Help(on.close) {
  <Modal title="How to play" on.close={on.close()}>
    <p>
      "A sudden shower has caught everyone in the market. Work out which cells have awnings. There's one answer, and you never need to guess."
    </p>
    <Example/>
    <Rule>
      view picture() { <Person number={2} variety={0}/> }
      <strong>"A number is the fewest open cells "</strong>
      "that its owner must enter to reach the station. People go up, down, left and right, and round buildings."
    </Rule>
    <Rule>
      view picture() { <Awning/> }
      <strong>"Awnings cost nothing, "</strong>
      "and nor does the station. Everyone stands in the open, so entering another person's spot costs 1."
    </Rule>
    <Rule>
      view picture() { <g transform="scale(1.5)"><Signboard count={3}/></g> }
      <strong>"A sign counts the awnings "</strong>
      "in its whole row or column."
    </Rule>
    <Rule>
      view picture() { <Person number={4} variety={1} verdict={:broken}/> }
      <strong>"A number turns red "</strong>
      "when it's outside its range, from every undecided cell covered to every one open. Click a person to see that range."
    </Rule>
    <h3>"Controls"</h3>
    <p>
      "Click a cell for an awning, again for open, and again to clear it. A right click goes the other way round, and a drag marks several. Only the awnings have to be marked."
    </p>
    <p>
      "On the map, the arrow keys move, Space clicks, A marks an awning, O marks open and Backspace clears."
    </p>
    <shortcuts.Sheet commands={commands.all}/>
    <Making/>
  </Modal>
}

view Making() {
  <h3>"Make your own"</h3>
  <p>
    "Open it from Puzzles, or press " <strong>"Remix"</strong>
    " on any solved map. Pick a size and a brush, and click or drag to paint. Click a place above or beside the map to add or remove a sign. The numbers and counts are worked out from your awnings, and the train seats 26."
  </p>
  <p>
    <strong>"Another size "</strong>
    "keeps your drawing, fixed at the bottom left, and adds or takes off rows at the top and columns on the right, moving the station in if it would be lost."
  </p>
  <p>
    <strong>"A ring "</strong>
    "is on each cell that a player couldn't work out. " <strong>"Add a clue"</strong>
    " adds the sign or person that clears the most. Once your district is fair, "
    <strong>"Play it"</strong> ", or " <strong>"Copy link"</strong>
    " and send it to a friend. The link doesn't hold your awnings."
  </p>
  <p>
    "On your map, the arrow keys move and Space paints with the brush. A, O, B, P and S paint an awning, open, a building, a person and the station. Shift+Tab goes from there to the signs, where the arrows and Space work too. Until a reload, Undo takes back any change, even a new size or a remix."
  </p>
}

view Example() {
  <svg
    class="example"
    viewBox="-50 -50 500 138"
    role="img"
    aria-label="A 2 crosses an open cell, an awning and another open cell to the station."
  >
    <Person number={2} variety={0}/>
    <g transform="translate(100)"><Puddle/><text y="70">"+1"</text></g>
    <g transform="translate(200)"><Awning/><text y="70">"dry"</text></g>
    <g transform="translate(300)"><Puddle/><text y="70">"+1"</text></g>
    <g transform="translate(400)"><Station/><text y="70">"dry"</text></g>
  </svg>
}

view Rule(picture: view(), children: view()) {
  <div class="rule">
    <svg viewBox="-50 -50 100 100" aria-hidden="true">picture()</svg>
    <p>children()</p>
  </div>
}
