// The step that the embroiderer has got to, which means nothing in any other route.
import codec
import json { Json }
import sha256 { sha256 }
import ./step { Step }

// `position` counts from 0. `route` is a fingerprint, and is empty until the steps are first
// opened.
pub data Bookmark { route: Text = "", position: Size = 0 }
pub Bookmark is Json

pub fn Bookmark.is_blank(self) -> Bool { @route.is_empty() }

// It's none unless the bookmark was put in this route, which has `count` steps.
pub fn Bookmark.position_in(self, route: Str, count: Size) -> Size? {
  if @route == route and @position < count { @position } else { none }
}

// This goes by what's sewn and where it's cut, so a choice that changes neither keeps it. Saved
// bookmarks hold it, so a change to how it's worked out would put everyone back at step 1.
pub fn fingerprint(steps: [Step]) -> Text {
  var text = ""
  for step in steps {
    text.add("{step.floss.name} {step.fastens_off}:")
    for it in step.stitches {
      text.add("{it.kind.name} {it.up.x} {it.up.y} {it.down.x} {it.down.y};")
    }
  }

  codec.hex(sha256(text))
}
