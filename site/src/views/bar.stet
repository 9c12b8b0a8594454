import ../rules/axis { percent_along }
import ../rules/spans { Span }

// A box that lies over its span's part of a time axis.
pub view Bar(span: Span, axis: Span, children: view(), ...span) {
  left = percent_along(axis, span.from)
  right = percent_along(axis, span.to)

  <span class="bar" style.left="{left}%" style.width="{right - left}%" ...>children()</span>
}
