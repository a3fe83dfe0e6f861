// When it's worth going around a pin, both in reading an upload and in matching its steps.
part of merge

// A pin that isn't in an upload's way makes no difference to it. So the `plain` answer, which was
// found without sparing any pin, stands unless it `disturbs` a pinned entry and there's a `detour`.
fn detour_if_pinned<T: Owned>(
  take plain: T,
  pinned: Set<Int>,
  disturbs: fn(Int) -> Bool,
  detour: fn() -> T?,
) -> T {
  if pinned.any(disturbs) { detour() else plain } else { plain }
}
