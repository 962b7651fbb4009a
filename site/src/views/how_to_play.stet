// "How to play", which has the rules and a small solved cake as an example.
import icons { Icon }
import widgets/dialog
import widgets/shortcuts
import ../rules/drawing { read_cake }
import ../rules/party { Party }
import ../rules/survey { Survey }
import ../solver/solve { deduce }
import ../state/commands { commands }
import ../state/save
import ./coach { Controls }
import ./paths { frame }
import ./plan_art { Badge, Numbers, PlanArt }

const example = """
  o0o . %
  2 1
  o o o o
  1   3
  o o . %
  """

// The rules in two sentences, for above the lesson.
pub view Premise() {
  <div class="premise">
    <p>
      <strong>"Three guests? Four? Six?"</strong>
      " Plan to cut the same cake for each party, into connected pieces with equal squares and equal cherries."
    </p>
    <p>
      <svg viewBox="-24 -24 48 48" aria-hidden="true">
        <Badge number={2} marks={[:open, :open, :open]}/>
      </svg>
      <span>
        <strong>"A number"</strong>
        " says how many of the three plans cut along its edge, but not which. Squares that are iced together stay in one piece."
      </span>
    </p>
  </div>
}

pub view HowToPlayDialog(on.close) {
  <dialog.Dialog class="how-to-play" aria-label="How to play" on.close={on.close()}>
    <header>
      <h2>"How to play"</h2>
      <button class="ghost icon" aria-label="Close" on.click={on.close()}>
        <Icon name={icons.x}/>
      </button>
    </header>
    <SlipSwitch/>
    <p>
      "Make three plans for one cake. In each, every guest gets one connected piece, with as many "
      "squares and as many cherries as everyone else. A number says how many of the plans cut along "
      "its edge. An edge without one could be anything."
    </p>
    <Example/>
    <h3>"Marking a plan"</h3>
    <Controls/>
    <p>
      "Icing says that two squares stay together, and a right click on an edge ices it too. Once some "
      "squares make exactly one share, tap the middle of one to finish the piece. The cake is served "
      "as soon as all the cuts are right."
    </p>
    <h3>"The plans are linked"</h3>
    <p>
      "When a number leaves no alternative, the mark is carried to the other plans for you. Cut a 1, "
      "and it’s iced on both of the others. Ice a 2, and they both cut it, in a lighter brown."
    </p>
    <p class="ring">
      <svg viewBox="-24 -24 48 48" aria-hidden="true">
        <Badge number={2} marks={[:cut, :open, :open]}/>
      </svg>
      <svg viewBox="-24 -24 48 48" aria-hidden="true">
        <Badge number={1} marks={[:iced, :open, :open]}/>
      </svg>
      "A number’s rim has a part for each plan: left for three, top for four and right for six. It’s "
      "thick and colored if that plan cuts, thin and dark if it’s undecided, and gone if it’s iced."
    </p>
    <p>"Every cake has one solution, which you can reach without guessing."</p>
    <h3>"Trying something out"</h3>
    <p>
      <strong>"Try"</strong>
      " starts a trial. Until it ends, new marks are in pencil: cuts are dashed, and icing has little "
      "crosses. They carry and raise warnings like any others. Your earlier marks are firm, and can’t "
      "be changed meanwhile. "
      <strong>"Keep"</strong>
      " makes the pencil marks firm, and "
      <strong>"Take back"</strong>
      " removes them. Solving the cake keeps them too. A trial is saved with its cake."
    </p>
    <h3>"With help, or unaided"</h3>
    <p>
      <strong>"Check"</strong>
      " counts your own firm marks that are wrong, without saying where. "
      <strong>"Hint"</strong>
      " points at one, or shows the next step. Solve a cake with neither, and without a count of "
      "slips, and it’s "
      <strong>"served unaided"</strong>
      " for good. A trial isn’t help. Undo doesn’t forget help, but Clear and “Cut it again” do. The "
      "lesson has no Try or Check, and always counts as helped."
    </p>
    <details>
      <summary>"With a keyboard"</summary>
      <p>"On a plan, the arrows move between squares and edges, and Enter taps."</p>
      <shortcuts.Sheet commands={commands}/>
    </details>
  </dialog.Dialog>
}

view SlipSwitch() {
  <div class="setting">
    <label>
      <input
        type="checkbox"
        role="switch"
        aria-describedby="about-slips"
        checked={save.progress.counts_slips}
        on.change={save.set_counts_slips(checked)}
      />
      "Count my slips"
    </label>
    <small id="about-slips">
      "Shows how many of your firm marks are wrong, on all three plans together. That’s help, so a "
      "cake that shows its count isn’t served unaided."
    </small>
  </div>
}

view Example() {
  sheet = deduce(read_cake(example) else panic("the example should be a cake"), 0)

  <div class="example">
    for party in Party.all {
      <figure class="party-{party.name}">
        <svg viewBox={frame(sheet.cake)} aria-hidden="true">
          <PlanArt sheet={sheet} survey={Survey(sheet, party)}/>
          <Numbers sheet={sheet} party={party}/>
        </svg>
        <figcaption>"For {party.word}"</figcaption>
      </figure>
    }
  </div>
}
