// What each key does.
import extra/tui { Key }
import ./app { App, Offer, Stride }
import ./drawing { Adjustment }
import ./house { Flaw, grid }
import ./layout { Layout }
import ./numbers { Number }
import ./refusals { Refusal }

// What a key can ask of the world outside the editor.
pub type Request = print(Frozen<Layout>) | quit

const line_breaks_and_tabs = ascii_set("\r\n\t")

pub fn press(edit app: App, key: Key, has_shift: Bool) -> Request? {
  app.notice = none
  respond(edit app, key, has_shift) catch e {
    message = match e {
      Refusal(refusal) => refusal.message
      Flaw(flaw) => flaw.message
    }

    app.notice = :warning(message)
    none
  }
}

// A paste only ever adds to the number, so its letters spoil that, and run no commands.
pub fn paste(edit app: App, text: Str) {
  number = "{app.number else ""}{text.split_in(line_breaks_and_tabs).list().join(" ")}"
  if number.is_blank() { return }
  (app.number, app.dialog, app.notice) = (Text(number.trim_start()), none, none)
}

fn respond(edit app: App, key: Key, has_shift: Bool) -> Request? {
  // A dialog closes at any key that it has no use for, but mustn't swallow the start of a number.
  dialog = app.dialog.take()
  if key is :char(char) and char is '0'..='9' | '.' | ',' {
    app.number = "{app.number else ""}{char}"
    return none
  }

  if dialog is not none {
    if dialog is some(:offer(offer)) { answer_offer(edit app, offer, key) }
    return none
  }

  var number = app.number.take()
  if key is :backspace | :escape and edit number is some(typed) {
    _ = typed.pop()
    if key is :backspace and not typed.is_empty() { app.number = typed }
    return none
  }

  command(edit app, key, has_shift, number)
}

fn answer_offer(edit app: App, offer: Offer, key: Key) {
  match key {
    :up => app.choose_nudge(offer, -1)
    :down => app.choose_nudge(offer, 1)
    :enter => app.take_nudge(offer.nudges[offer.chosen])
    :char('a') => app.take_all_nudges(offer)
    else => {}
  }
}

fn typed_length(number: Str?) -> Number? { numbers.length(try number) }

fn stride(number: Str?, has_shift: Bool) -> Stride {
  if typed_length(number) is some(typed) {
    :exactly(typed)
  } else if has_shift {
    :jump
  } else {
    :step
  }
}

fn length(number: Str?) -> i32 { i32(typed_length(number) else grid) }

fn count(number: Str?) -> i32 { i32(numbers.courses(number else "1")) }

fn command(edit app: App, key: Key, has_shift: Bool, number: Str?) -> Request? {
  // These would edit the house without the number, and so not as it was meant.
  is_plain_edit = key is :char('w' | 'x' | 'b' | 'R' | 'u' | 'r') | :enter | :delete
  if is_plain_edit and number is not none { fail Refusal.takes_no_number }

  // A spoiled number outlasts these, since they may be more of its unit, as in "36in". The nudges
  // would hide its warning, so they have to wait.
  if key is :char('e' | 'z' | 'n' | 'p' | '?') and numbers.is_spoiled(number else "") {
    app.number = number
    if key is :char('n') { return none }
  }

  side_wall = app.side_wall()
  match key {
    :left => app.move(side_wall?.axis else :east_west, -1, stride(number, has_shift))
    :right => app.move(side_wall?.axis else :east_west, 1, stride(number, has_shift))
    :up if side_wall is not none => app.climb(count(number))
    :down if side_wall is not none => app.climb(-count(number))
    :up => app.move(:north_south, -1, stride(number, has_shift))
    :down => app.move(:north_south, 1, stride(number, has_shift))
    :char(']') | :page_up => app.climb(count(number))
    :char('[') | :page_down => app.climb(-count(number))
    :char('e') => app.switch_view()
    :char('z') => app.zoom = app.zoom.next
    :char('w') | :enter => app.draw_wall()
    :escape => app.stop_drawing()
    :char('c') if number is none => app.add_column()
    :char('d') => app.add_opening(:door, typed_length(number))
    :char('v') => app.add_opening(:window, typed_length(number))
    :char('f') => app.add_opening(:future_doorway, typed_length(number))
    :char('<') => app.adjust_opening(Adjustment { slide: -length(number) })
    :char('>') => app.adjust_opening(Adjustment { slide: length(number) })
    :char('-') => app.adjust_opening(Adjustment { widen: -length(number) })
    :char('+' | '=') => app.adjust_opening(Adjustment { widen: length(number) })
    :char('s') => app.adjust_opening(Adjustment { sill: -count(number) })
    :char('S') => app.adjust_opening(Adjustment { sill: count(number) })
    :char('t') => app.adjust_opening(Adjustment { head: -count(number) })
    :char('T') => app.adjust_opening(Adjustment { head: count(number) })
    :char('x') | :delete => app.erase()
    :char('H') => app.add_courses(count(number))
    :char('h') => app.add_courses(-count(number))
    :char('b') => app.switch_thickness()
    :char('R') => app.switch_ring_beam()
    :char('L') if number is some(typed) => app.set_bearing(numbers.length(typed))
    :char('L') => app.switch_lintels()
    :char('n') => app.offer_nudges()
    :char('u') => app.undo()
    :char('r') => app.redo()
    :char('?') => app.dialog = :help
    :char('p') => return :print(app.laid_walls())
    :char('q') => return :quit
    // Any other character joins a number, even the c of "cm", and any other key leaves it as it is.
    :char(char) => app.number = number.map(typed => "{typed}{char}")
    else => app.number = number
  }

  none
}
