import ../bakery/menu { menu }
import ../rules/party { Party }
import ../solver/solve { deduce }
import ./moves { cycle }

fn cupcake() -> Attempt { Attempt(Sheet(menu[1].cake()), :gentle, false) }

type Press = tap | help | clear | start_trial | take_back | undo | redo

// The model has a line of steps, each of which remembers the help that it wiped out.
test "help is kept as a plain model has it" (presses: List<Press>) {
  var attempt = cupcake(), history = History<Attempt>.new()
  var is_helped = false, forgot_help = List<Bool>(), steps_done = 0
  for press in presses {
    before = copy attempt
    match press {
      :tap => history.change(edit attempt, it => it.play(sheet => cycle(edit sheet, :three, 0)))
      :start_trial => history.change(edit attempt, it => it.play(sheet => sheet.start_trial()))
      :take_back => history.change(edit attempt, it => it.play(sheet => sheet.take_back()))
      :clear => history.change(edit attempt, it => it.start_over())
      :help => attempt.accept_help()
      :undo => attempt.undo(edit history)
      :redo => attempt.redo(edit history)
    }

    if press == :help {
      is_helped = true
    } else if press == :undo {
      if steps_done > 0 {
        steps_done -= 1
        if forgot_help[steps_done] { is_helped = true }
      }
    } else if press == :redo {
      steps_done = min(steps_done + 1, forgot_help.size)
    } else if attempt.sheet != before.sheet or (press == :clear and is_helped) {
      forgot_help.truncate(steps_done)
      forgot_help.push(press == :clear and is_helped)
      steps_done += 1
      if press == :clear { is_helped = false }
    }

    expect attempt.is_helped == is_helped
  }
}

test "the move that solves a cake ends its trial, and the trial isn't help" {
  var attempt = cupcake()
  solution = deduce(attempt.sheet.cake, 0)
  attempt.play(sheet => sheet.start_trial())
  attempt.play(
    sheet => for edge in 0..sheet.marks.size {
      for party in Party.all { sheet.put(party, edge, solution.own(party, edge)) }
    }
  )

  expect attempt.sheet == solution and attempt.is_solved_unaided()
}

test "the lesson is helped, even after Clear" {
  var attempt = Attempt(Sheet(menu[0].cake()), :lesson, false)
  expect attempt.is_helped
  attempt.start_over()
  expect attempt.is_helped
}
