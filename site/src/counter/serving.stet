// The meal that's being eaten, if there is one.
import ../hands
import ../kitchen
import ../paint/eating { Motion }
import ../progress
import ../rules/meal { Meal }
import ../rules/scores { Score }
import ../screen
import ./remarks { Remark }

pub var served: Meal? = none
pub var motion = Motion {}

// The verdict waits until the last bite has been chewed, or put on the saucer.
pub var has_verdict = false

// For a second after a meal ends by itself, a press on Next order was probably meant for Skip.
pub var has_just_ended = false

var chosen_bite: Int? = none

// The bite that's shown on the open crepe: the one that was chosen, or else the latest.
pub live traced_bite: Int? = match @served?.bites_taken else 0 {
  0 => none
  taken => @chosen_bite else taken - 1
}

pub fn trace_bite(index: Int) { @chosen_bite = index }

pub live remark: Remark? = remark_on(try @served, @has_verdict)

fn remark_on(current: Meal, is_over: Bool) -> Remark {
  if is_over { return remarks.on_finishing(current.review) }
  latest = current.tasted().last() else return remarks.on_being_served(current.review.smears)
  remarks.on_bite(latest, current.tasted()[..current.bites_taken - 1])
}

pub fn serve() {
  if @served is not none { return }
  hands.cancel_drag()
  meal = Meal.serve(kitchen.order, kitchen.work.bundle) else return
  hands.leave()
  score = Score { stars: meal.review.stars(), folds: kitchen.work.fold_count() }
  progress.record(kitchen.order.title, score)
  @served = meal
  @has_verdict = false
  @has_just_ended = false
  @chosen_bite = none
  eat()
}

action eat() {
  restart if running

  await sleep(1400ms)
  while @served is some(current) and not current.is_finished() {
    next = current.review.tastes[current.bites_taken]
    @motion = Motion { aim: next.bite.middle() }
    if next.is_too_thick {
      await tear_off(has_fruit: not next.picked_out().is_empty())
    } else {
      await chew()
    }

    // This is time to read the remark, which is longer if nothing has been moving.
    await sleep(if screen.is_still() { 2s } else { 800ms })
  }

  give_verdict()
  @has_just_ended = true
  await sleep(1s)
  @has_just_ended = false
}

fn chew() {
  await screen.animate(380ms, share => @motion.lift = share)
  take_bite()
  await screen.animate(900ms, share => {
    @motion.lift = max(1.0 - 2.0 * share, 0.0)
    @motion.chewing = share
  })
}

fn tear_off(has_fruit: Bool) {
  await screen.animate(380ms, share => @motion.tear = :reaching(share))
  take_bite()

  // Without this, the wad would be on the saucer until the next frame.
  @motion.tear = if has_fruit { :picking(0.0) } else { :carrying(0.0) }
  if has_fruit {
    await screen.animate(800ms, share => @motion.tear = :picking(share))
  }

  await screen.animate(650ms, share => @motion.tear = :carrying(share))
  await screen.animate(250ms, share => @motion.tear = :letting_go(share))
  @motion.tear = none
}

fn take_bite() {
  if edit @served is some(bitten) { bitten.take_bite() }
}

pub fn skip_to_verdict() {
  eat.stop()
  give_verdict()
}

fn give_verdict() {
  if edit @served is some(current) { current.finish() }
  @motion = Motion {}
  @has_verdict = true
}

pub fn back_to_table() {
  eat.stop()
  @served = none
  @motion = Motion {}
}
