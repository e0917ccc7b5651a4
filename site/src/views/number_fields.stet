// Fields for numbers, which say what's allowed when they refuse an entry. One that's tied straight
// to a number would only say "This isn't valid". These are tied to a draft, which reads the same
// spellings, such as "1,000", and leaves the refusing to them.
import editing { Draft }
import widgets/toasts
import ../rules/credit { Offer }

// `admit` gives none for a number that's out of range.
pub view WholeField<T: Copy>(
  saved: Int?,
  admit: fn(Int) -> T?,
  allowed: Str,
  can_be_blank: Bool = false,
  on.enter: T,
  on.clear,
  ...input,
) {
  var typed = Draft.of(saved)

  // Undo, or another tab, has the last word.
  task follow_saved {
    restart on saved

    @typed.set(saved)
  }

  fn enter() {
    if can_be_blank and @typed.text().is_blank() {
      on.clear()
    } else if @typed.value() is some(number) and admit(number) is some(admitted) {
      on.enter(admitted)
    } else {
      toasts.show(allowed, kind: :error)
      @typed.set(saved)
    }
  }

  <input inputmode="numeric" value={edit @typed} on.change={enter()} .../>
}

// A draft can't be generic, so a decimal needs its own view.
pub view OfferField(saved: Offer, on.enter: Offer, ...input) {
  var typed = Draft.of(saved)

  task follow_saved {
    restart on saved

    @typed.set(saved)
  }

  fn enter() {
    if @typed.value() is some(offer) {
      on.enter(offer)
    } else {
      toasts.show(credit.offer_allowed, kind: :error)
      @typed.set(saved)
    }
  }

  <input inputmode="decimal" value={edit @typed} on.change={enter()} .../>
}
