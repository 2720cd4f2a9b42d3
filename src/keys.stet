// What each key does.
import extra/tui { Key }
import ./app { App, Number, Offer, Refusal, Stride }
import ./drawing { Adjustment }
import ./house { Flaw, grid }
import ./layout { Layout }

// What a key can ask of the world outside the editor.
pub type Request = print(Frozen<Layout>) | quit

pub fn press(edit app: App, key: Key, has_shift: Bool) -> Request? {
  app.notice = none
  respond(edit app, key, has_shift) catch e {
    message = match e {
      Refusal(refusal) => refusal.message
      Flaw(flaw) => flaw.message
    }

    app.notice = :warning(message)
    none
  }
}

fn respond(edit app: App, key: Key, has_shift: Bool) -> Request? {
  // A dialog closes at any key that it has no use for.
  if app.dialog.take() is some(dialog) {
    if dialog is :offer(offer) { answer_offer(edit app, offer, key) }
    return none
  }

  if key is :char(char) and char.to_digit(10) is some(digit) {
    longer = Number.of((app.number else 0) * 10 + digit)
    if longer is none {
      app.notice = :warning("A number can't have more than 5 digits.")
    } else {
      app.number = longer
    }

    return none
  }

  number = app.number.take()
  if number is some(typed) and key is :backspace | :escape {
    if key is :backspace and typed >= 10 { app.number = typed / 10 }
    return none
  }

  command(edit app, key, has_shift, number)
}

fn answer_offer(edit app: App, offer: Offer, key: Key) {
  match key {
    :up => app.choose_nudge(offer, -1)
    :down => app.choose_nudge(offer, 1)
    :enter => app.take_nudge(offer.nudges[offer.chosen])
    else => {}
  }
}

fn command(edit app: App, key: Key, has_shift: Bool, number: Number?) -> Request? {
  stride: Stride = if number is some(typed) {
    :exactly(typed)
  } else if has_shift {
    :jump
  } else {
    :step
  }

  (count, length) = (i32(number else 1), i32(number else grid))
  side_wall = app.side_wall()
  match key {
    :left => app.move(side_wall?.axis else :east_west, -1, stride)
    :right => app.move(side_wall?.axis else :east_west, 1, stride)
    :up if side_wall is not none => app.climb(count)
    :down if side_wall is not none => app.climb(-count)
    :up => app.move(:north_south, -1, stride)
    :down => app.move(:north_south, 1, stride)
    :char(']') | :page_up => app.climb(count)
    :char('[') | :page_down => app.climb(-count)
    :char('e') => app.switch_view()
    :char('z') => app.zoom = app.zoom.next
    :char('w') | :enter => app.draw_wall()
    :escape => app.stop_drawing()
    :char('c') => app.add_column()
    :char('d') => app.add_opening(:door, number)
    :char('v') => app.add_opening(:window, number)
    :char('f') => app.add_opening(:future_doorway, number)
    :char('<' | ',') => app.adjust_opening(Adjustment { slide: -length })
    :char('>' | '.') => app.adjust_opening(Adjustment { slide: length })
    :char('-') => app.adjust_opening(Adjustment { widen: -length })
    :char('+' | '=') => app.adjust_opening(Adjustment { widen: length })
    :char('s') => app.adjust_opening(Adjustment { sill: -count })
    :char('S') => app.adjust_opening(Adjustment { sill: count })
    :char('t') => app.adjust_opening(Adjustment { head: -count })
    :char('T') => app.adjust_opening(Adjustment { head: count })
    :char('x') | :delete => app.erase()
    :char('H') => app.add_courses(count)
    :char('h') => app.add_courses(-count)
    :char('b') => app.switch_thickness()
    :char('n') => app.offer_nudges()
    :char('u') => app.undo()
    :char('r') => app.redo()
    :char('?') => app.dialog = :help
    :char('p') => return :print(app.laid_walls())
    :char('q') => return :quit
    else => {}
  }

  none
}
