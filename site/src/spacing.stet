// How far apart the rows of her sticky spiral are, in millimeters.

// `planned` is what she means to wind from now on, which a tear may widen. `queued` is that of the
// thread that she has set out to lay, which keeps it through a tear. `wound` is that of the latest
// thread that she laid.
pub data Spacing { planned: F32, queued: F32, wound: F32? = none }

pub fn Spacing.new(planned: F32) -> Spacing { Spacing { planned, queued: planned } }

// The figure for the notebook and the journal.
pub fn Spacing.shown(self) -> F32 { @wound else @planned }

// Whether all of the spiral so far has the spacing that she still plans.
pub spec fn Spacing.is_even(self) -> Bool {
  identical(@queued, @planned) and identical(@wound else @planned, @planned)
}
