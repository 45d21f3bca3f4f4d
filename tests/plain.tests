// A slow, plain version of a stream and one viewer. It has no bits, its numbers never wrap, and it
// calls nothing of the package's.

pub data PlainFrame { layer: Int, needs: List<Int> }

pub type PlainArrival = accepted | duplicate | too_old

// Each list is in ascending order.
pub data PlainPlan {
  resend: List<Int> = [],
  forward: List<Int> = [],
  drop: List<Int> = [],
  repair: List<Int> = [],
  usable: List<Int> = [],
  needs_keyframe: Bool = false,
}

pub data PlainCall {
  max_layer: Int,
  patience: Int = 63,
  // The earliest frame of the present numbering.
  first: Int,
  newest: Int,
  frames: Map<Int, PlainFrame> = Map(),
  keyframe: Int = Int.min_value(),
  stale_run: List<Int> = [],
  awaits_keyframe: Bool = false,
  needs_keyframe: Bool = false,
  sent: Set<Int> = Set(),
  lost: Set<Int> = Set(),
  unanswered_reports: Set<Int> = Set(),
  usable: Set<Int> = Set(),
  withheld: Set<Int> = Set(),
  stranded: Set<Int> = Set(),
  needed: Set<Int> = Set(),
  // What the last plan held or listed for repair.
  held_or_listed: List<Int> = [],
  // The newest frame when the viewer last looked.
  seen: Int,
}

pub fn PlainCall.new(max_layer: Int, first: Int) -> PlainCall {
  PlainCall { max_layer, first, newest: first, seen: first }
}

pub fn PlainCall.oldest(self) -> Int { @newest - 63 }

// The frame needs those that are at each of `distances` before it.
pub fn PlainCall.add(edit self, given: Int, layer: Int, distances: [Int]) -> PlainArrival {
  // A restarted numbering goes on a whole lap later, so that no two frames share a number.
  var number = if given <= @newest - 32_768 { given + 65_536 } else { given }
  if number < @oldest() {
    if @stale_run.all(earlier => earlier < number) {
      @stale_run.push(number)
    } else if @stale_run.any(earlier => earlier - number >= 64) {
      @stale_run = [number]
    }

    if @stale_run.size <= 64 { return :too_old }
    number += 65_536
    @first = number
    @awaits_keyframe = true
  }

  if @frames.has(number) { return :duplicate }
  if @frames.is_empty() { @awaits_keyframe = true }
  @frames[number] = PlainFrame { layer, needs: distances.map(distance => number - distance) }
  @first = min(@first, number)
  @newest = max(@newest, number)
  @stale_run = []
  if layer == 0 and distances.is_empty() {
    @keyframe = max(@keyframe, number)
    @awaits_keyframe = false
  }

  :accepted
}

// The same stream, with a viewer that has just joined it.
pub fn PlainCall.with_new_viewer(self, max_layer: Int) -> PlainCall {
  PlainCall {
    ..PlainCall.new(max_layer, @first),
    newest: @newest,
    frames: @frames,
    keyframe: @keyframe,
    stale_run: @stale_run,
    awaits_keyframe: @awaits_keyframe,
  }
}

// Every event begins with this, and ends with `decide`.
pub fn PlainCall.look(edit self) {
  oldest = @oldest()
  if @needed.any(number => number < oldest) { @needs_keyframe = true }
  if @stranded.any(number => number < oldest) and @stranded.any(number => number > @seen - 32) {
    @needs_keyframe = true
  }

  @stranded.retain(number => number >= oldest)
  @seen = @newest
}

pub fn PlainCall.set_max_layer(edit self, max_layer: Int) {
  @max_layer = max_layer
  @stranded = Set.of(@stranded.keys().filter(number => @frames[number].layer <= max_layer))
}

pub fn PlainCall.report_lost(edit self, number: Int) {
  if number < @first { return }
  if number < @oldest() {
    reaches_behind =
      @frames.any((at, frame) => at > @keyframe and frame.needs.any(n => n < @keyframe))
    if @keyframe < @oldest() or reaches_behind { @needs_keyframe = true }
    @spoil(Set.of(List.filled_by(@oldest() - number, later => number + later)))
  } else if @sent.has(number) {
    @lost.add(number)
    @unanswered_reports.add(number)
    @spoil(Set.of([number]))
  }
}

fn PlainCall.spoil(edit self, take spoiled: Set<Int>) {
  for later in @oldest()..=@newest {
    if @usable.has(later) and @frames[later].needs.any(n => spoiled.has(n)) { spoiled.add(later) }
  }

  @usable = @usable.difference(spoiled)
}

pub fn PlainCall.decide(edit self) -> PlainPlan {
  var plan = PlainPlan {}
  if @keyframe >= @oldest() and not @sent.has(@keyframe) {
    @stranded.retain(number => number > @keyframe)
    if @stranded.is_empty() { @needs_keyframe = false }
  }

  if @awaits_keyframe { @needs_keyframe = true }
  expired = @sort_frames(edit plan)
  plan.usable = @usable.keys().filter(number => number >= @oldest()).sorted()
  abandoned = @dispensable()
  @withheld.extend(abandoned)
  plan.drop = (plan.drop + abandoned).sorted()
  if plan.drop.any(n => @frames[n].layer == 0 and n > @keyframe) { @needs_keyframe = true }

  @find_needed(expired, newest_usable: plan.usable.last() else Int.min_value())
  for number in @needed.keys().sorted() {
    if not @frames.has(number) { plan.repair.push(number) }
    if @lost.has(number) and @unanswered_reports.swap_remove(number) { plan.resend.push(number) }
  }

  @held_or_listed = @held() + plan.repair
  PlainPlan { ..plan, needs_keyframe: @needs_keyframe }
}

// These frames, and all that they're waiting for.
fn PlainCall.with_unmet_needs(self, numbers: [Int]) -> Set<Int> {
  var found = Set.of(numbers)
  for number in reverse @oldest()..@newest + 1 {
    if found.has(number) and @frames.get(number) is some(frame) {
      found.extend(frame.needs.filter(n => not @usable.has(n)))
    }
  }

  found
}

fn PlainCall.sort_frames(edit self, edit plan: PlainPlan) -> Set<Int> {
  dispensable = @dispensable() + @stragglers()
  var expired = Set<Int>()
  for number in @oldest()..=@newest {
    frame = @frames.get(number) else continue
    if @withheld.has(number) or @usable.has(number) { continue }
    is_kept = frame.layer <= @max_layer and not dispensable.has(number)
    is_expired = frame.needs.any(n => n < @oldest() or expired.has(n))
    if is_expired and (is_kept or @sent.has(number)) { expired.add(number) }

    if not @sent.has(number) {
      if not is_kept or is_expired or frame.needs.any(n => @withheld.has(n)) {
        @withheld.add(number)
        plan.drop.push(number)
        if is_kept { @stranded.add(number) }
        if is_kept and is_expired { @needs_keyframe = true }
      } else if frame.needs.all(n => @sent.has(n)) {
        @sent.add(number)
        plan.forward.push(number)
      }
    }

    is_received = @sent.has(number) and not @lost.has(number)
    if is_received and not is_expired and frame.needs.all(n => @usable.has(n)) {
      @usable.add(number)
    }
  }

  expired
}

fn PlainCall.is_overdue(self, number: Int) -> Bool { @newest - number > @patience }

fn PlainCall.is_timely_or_base(self, number: Int) -> Bool {
  not @is_overdue(number) or @frames[number].layer == 0
}

pub fn PlainCall.held(self) -> List<Int> {
  window = List.filled_by(64, index => @oldest() + index)
  window.filter(n => @frames.has(n) and not @sent.has(n) and not @withheld.has(n))
}

// These can't be sent, and are dropped without a keyframe.
pub fn PlainCall.stragglers(self) -> List<Int> {
  @held().filter(number => {
    frame = @frames[number]
    frame.layer > 0
      and frame.needs.any(n => n < @oldest())
      and @usable.any(n => n > number)
      and not @held_or_listed.has(number)
  })
}

fn PlainCall.dispensable(self) -> List<Int> {
  held = @held()
  waiting =
    held.filter(n => @is_timely_or_base(n) and @frames[n].layer <= @max_layer and n >= @keyframe)
  protected = @with_unmet_needs(waiting)
  missing = protected.keys().filter(n => not @frames.has(n))
  kept = held.filter(n => @is_timely_or_base(n) or protected.has(n) or missing.any(m => m > n))
  held.filter(n => not kept.has(n)) + @obsolete(kept)
}

// Those of `held` that nothing from the keyframe on may be waiting for.
fn PlainCall.obsolete(self, held: [Int]) -> List<Int> {
  needed = @with_unmet_needs(held.filter(n => n >= @keyframe and @frames[n].layer <= @max_layer))
  missing = needed.keys().filter(n => n < @keyframe and not @frames.has(n))
  held.filter(n => not needed.has(n) and not missing.any(later => later > n))
}

fn PlainCall.find_needed(edit self, expired: Set<Int>, newest_usable: Int) {
  @needed = Set()
  for number in reverse @oldest()..@newest + 1 {
    if @is_waiting_to_show(number, newest_usable) {
      if expired.has(number) { @needs_keyframe = true } else { @needed.add(number) }
      if @frames[number].layer == 0 and @is_overdue(number) and number > newest_usable {
        @needs_keyframe = true
      }
    }

    if not @needed.has(number) { continue }
    if @frames.get(number) is some(frame) {
      @needed.extend(frame.needs.filter(n => not @usable.has(n)))
    }
  }

  var guessed = Set<Int>()
  for number in reverse max(@first, @oldest())..@newest {
    if @frames.has(number) or @frames.has(number + 1) or @needed.has(number) { continue }
    if @needed.has(number + 1) or guessed.has(number + 1) { guessed.add(number) }
  }

  if guessed.has(@oldest()) { @needs_keyframe = true }
  if not @needs_keyframe { @needed.add_all(guessed) }
}

fn PlainCall.is_waiting_to_show(self, number: Int, newest_usable: Int) -> Bool {
  frame = @frames.get(number) else return false
  if not @sent.has(number) { return not @withheld.has(number) }
  if frame.layer > @max_layer or number < @keyframe { return false }
  if not @is_timely_or_base(number) { return false }
  if @lost.has(number) {
    frame.layer == 0 or number > newest_usable
  } else {
    not @usable.has(number)
  }
}
