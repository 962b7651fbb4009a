// The bar under the plans, with advice on one side and the buttons on the other.
import icons { Icon }
import ../state/check
import ../state/game
import ../state/hints
import ../state/remarks
import ./hint_art { HintWords }

pub view Coach() {
  <div class="coach">
    <div class="advice" role="status">
      if game.feast is not none {
        <p>"All three plans are fair. Time for cake!"</p>
      } else if remarks.current is some(remark) {
        <p>{remark}</p>
      } else if not game.short_numbers.is_empty() and hints.current is none {
        <p>"All three plans are fair, but they don’t make enough cuts where a number is ringed."</p>
      } else if hints.current is some(hint) {
        <HintWords sheet={game.sheet} hint={hint}/>
      } else if game.sheet.has_trial() {
        <p>
          <strong>"A trial is on,"</strong>
          " so new marks are in pencil. Keep makes them firm, and Take back removes them."
        </p>
      } else {
        <Controls/>
      }
    </div>
    <div class="tools">
      <button class="ghost" disabled={not game.can_undo} on.click={game.step_back()}>
        <Icon name={icons.undo_2}/><span>"Undo"</span>
      </button>
      <button class="ghost" disabled={not game.can_redo} on.click={game.step_forward()}>
        <Icon name={icons.redo_2}/><span>"Redo"</span>
      </button>
      <button
        class="ghost"
        disabled={game.sheet.is_blank() and not game.sheet.has_trial()}
        on.click={game.start_over()}
      >
        <Icon name={icons.eraser}/><span>"Clear"</span>
      </button>
      if not game.attempt.is_lesson {
        <TrialButtons/>
        <button class="ghost" disabled={not game.can_check} on.click={check.tell_mistakes()}>
          <Icon name={icons.search_check}/><span>"Check"</span>
        </button>
      }
      <button
        class="primary hint-button"
        disabled={game.feast is not none}
        on.click={hints.advance()}
      >
        <Icon name={icons.lightbulb}/>
        if hints.current is none { "Hint" } else { "Do it" }
      </button>
    </div>
  </div>
}

// Try turns into Keep, and takes the focus when Take back goes, so the keyboard keeps its place.
view TrialButtons() {
  live is_on = game.sheet.has_trial()

  <div class="trial" class.on={@is_on} role="group" aria-label="Trial">
    <button
      id="try-or-keep"
      class="ghost"
      disabled={game.feast is not none}
      on.click={if @is_on { game.keep_trial() } else { game.start_trial() }}
    >
      <Icon name={if @is_on { icons.pen_line } else { icons.pencil }}/>
      <span>
        if @is_on { "Keep" } else { "Try" }
      </span>
    </button>
    if @is_on {
      <button
        class="ghost"
        on.click={
          game.take_back()
          Window.focus("try-or-keep")
        }
      >
        <Icon name={icons.pencil_off}/><span>"Take back"</span>
      </button>
    }
  </div>
}

pub view Controls() {
  <ul class="controls">
    <li>
      <Swatch><path class="knife" d="M24 4V24H44"/></Swatch>
      <span><strong>"Cut"</strong> " by dragging along the lines."</span>
    </li>
    <li>
      <Swatch><path class="icing" d="M13 13H35V35"/></Swatch>
      <span><strong>"Ice"</strong> " by dragging through squares."</span>
    </li>
    <li>
      <Swatch><circle class="touch" cx="24" cy="13" r="6"/></Swatch>
      <span><strong>"Tap"</strong> " an edge to cut, ice or clear it."</span>
    </li>
  </ul>
}

// Four squares of cake, to show a gesture on.
view Swatch(children: view()) {
  <svg class="party-three" viewBox="0 0 48 48" aria-hidden="true">
    <rect x="2" y="2" width="44" height="44" rx="6"/>
    <path class="lines" d="M24 4V44M4 24H44"/>
    children()
  </svg>
}
