// The draft's link, which it has only while it's fair.
import browser { window }
import router
import ./fairness { Fairness }
import ./judging
import ./link { link_to }
import ./maker
import ./remarks

// This is what follows `?play=`, and then the whole address.
pub live slug: Text? = if judging.fairness == Fairness.fair {
  link_to(maker.draft.district())
} else {
  none
}

var origin = window.origin
pub live address = @slug.map(it => "{@origin}{router.url.cut('?').0}?play={it}")

pub fn play() {
  if @slug is some(slug) { router.push("?play={slug}") }
}

pub action copy_link() {
  restart if running

  wanted = @address else return
  is_copied = await Clipboard.write(wanted)
  remarks.say(if is_copied { "Link copied." } else { "This browser wouldn't copy it." })
}

task abandon_at_next_move {
  restart on maker.moves

  copy_link.stop()
}
