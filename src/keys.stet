// What each key does.
import extra/tui { Key }
import ./app { App, Stride }
import ./drawing { Adjustment }
import ./house { Flaw, grid }
import ./layout { Layout }
import ./numbers { Number, NumberRule }
import ./offers { Offer }
import ./refusals { Refusal }

// What a key can ask of the world outside the editor.
pub type Request = print(Frozen<Layout>) | quit

// A new key needs a row here, which says what it does with a typed number, and an arm in `run`.
table Command    | keys: List<Key>          | number_rule: NumberRule {
  left           | [:left]                  | :reads_length
  right          | [:right]                 | :reads_length
  up             | [:up]                    | :reads_length
  down           | [:down]                  | :reads_length
  course_above   | [:char(']'), :page_up]   | :reads_courses
  course_below   | [:char('['), :page_down] | :reads_courses
  draw_wall      | [:char('w'), :enter]     | :refuses
  stop_drawing   | [:escape]                | :cancels
  column         | [:char('c')]             | :spoils('c')
  door           | [:char('d')]             | :reads_length
  window         | [:char('v')]             | :reads_length
  future_doorway | [:char('f')]             | :reads_length
  slide_back     | [:char('<')]             | :reads_length
  slide_forward  | [:char('>')]             | :reads_length
  narrow         | [:char('-')]             | :reads_length
  widen          | [:char('+'), :char('=')] | :reads_length
  lower_sill     | [:char('s')]             | :reads_courses
  raise_sill     | [:char('S')]             | :reads_courses
  lower_head     | [:char('t')]             | :reads_courses
  raise_head     | [:char('T')]             | :reads_courses
  erase          | [:char('x'), :delete]    | :refuses
  lower_walls    | [:char('h')]             | :reads_courses
  raise_walls    | [:char('H')]             | :reads_courses
  thickness      | [:char('b')]             | :refuses
  ring_beam      | [:char('R')]             | :refuses
  lintels        | [:char('L')]             | :reads_length
  undo           | [:char('u')]             | :refuses
  redo           | [:char('r')]             | :refuses
  nudges         | [:char('n')]             | :waits_if_spoiled
  side_view      | [:char('e')]             | :keeps_spoiled
  zoom           | [:char('z')]             | :keeps_spoiled
  help           | [:char('?')]             | :keeps_spoiled
  print          | [:char('p')]             | :keeps_spoiled
  quit           | [:char('q')]             | :ignores
}

pub fn press(edit app: App, key: Key, has_shift: Bool) -> Request? {
  app.notice = none
  respond(edit app, key, has_shift) catch e {
    message = match e {
      Refusal(refusal) => refusal.message
      Flaw(flaw) => flaw.message
    }

    app.notice = :warning(message)
    none
  }
}

// A paste only ever adds to the number, so its letters spoil that, and run no commands.
pub fn paste(edit app: App, text: Str) {
  if app.number.paste(text) { (app.dialog, app.notice) = (none, none) }
}

fn respond(edit app: App, key: Key, has_shift: Bool) -> Request? {
  // A dialog closes at any key that it has no use for, but mustn't swallow the start of a number.
  dialog = app.dialog.take()
  begins_number = key is :char(first) and numbers.can_begin_with(first)
  if dialog is not none and not begins_number {
    if dialog is some(:offer(offer)) { answer_offer(edit app, offer, key) }
    return none
  }

  command = command_for(app, key) else {
    if key is :char(char) { app.number.add(char) }
    if key is :backspace { app.number.backspace() }
    return none
  }

  :run(amount) = app.number.hand_over(command.number_rule) else return none
  run(edit app, command, amount, has_shift)
}

fn answer_offer(edit app: App, offer: Offer, key: Key) {
  match key {
    :up => app.open_offer(offer.stepped(-1))
    :down => app.open_offer(offer.stepped(1))
    :enter => app.take_nudge(offer.nudges[offer.chosen])
    :char('a') => app.take_all_nudges(offer)
    else => {}
  }
}

// From the side, the up and down arrows go from course to course.
fn command_for(app: App, key: Key) -> Command? {
  command = try Command.all.first_where(command => command.keys.has(key))
  match command {
    :up if app.side_wall() is not none => :course_above
    :down if app.side_wall() is not none => :course_below
    else => command
  }
}

fn stride_of(length: Number?, has_shift: Bool) -> Stride {
  if length is some(typed) { :exactly(typed) } else if has_shift { :jump } else { :step }
}

// `amount` is the typed length or count of courses, whichever the command's rule reads.
fn run(edit app: App, command: Command, amount: Number?, has_shift: Bool) -> Request? {
  (length, count) = (i32(amount else grid), i32(amount else 1))
  stride = stride_of(amount, has_shift)
  match command {
    :left => app.move(app.side_wall()?.axis else :east_west, -1, stride)
    :right => app.move(app.side_wall()?.axis else :east_west, 1, stride)
    :up => app.move(:north_south, -1, stride)
    :down => app.move(:north_south, 1, stride)
    :course_above => app.climb(count)
    :course_below => app.climb(-count)
    :draw_wall => app.draw_wall()
    :stop_drawing => app.stop_drawing()
    :column => app.add_column()
    :door => app.add_opening(:door, amount)
    :window => app.add_opening(:window, amount)
    :future_doorway => app.add_opening(:future_doorway, amount)
    :slide_back => app.adjust_opening(Adjustment { slide: -length })
    :slide_forward => app.adjust_opening(Adjustment { slide: length })
    :narrow => app.adjust_opening(Adjustment { widen: -length })
    :widen => app.adjust_opening(Adjustment { widen: length })
    :lower_sill => app.adjust_opening(Adjustment { sill: -count })
    :raise_sill => app.adjust_opening(Adjustment { sill: count })
    :lower_head => app.adjust_opening(Adjustment { head: -count })
    :raise_head => app.adjust_opening(Adjustment { head: count })
    :erase => app.erase()
    :lower_walls => app.add_courses(-count)
    :raise_walls => app.add_courses(count)
    :thickness => app.switch_thickness()
    :ring_beam => app.switch_ring_beam()
    :lintels if amount is some(bearing) => app.set_bearing(bearing)
    :lintels => app.switch_lintels()
    :undo => app.undo()
    :redo => app.redo()
    :nudges => app.offer_nudges()
    :side_view => app.switch_view()
    :zoom => app.zoom = app.zoom.next
    :help => app.dialog = :help
    :print => return :print(app.laid_walls())
    :quit => return :quit
  }

  none
}
