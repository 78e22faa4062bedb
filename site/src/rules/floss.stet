// The colors of thread in the workbox.
import json { Json }

pub table Floss | title: Str | red: Int | green: Int | blue: Int {
  pine          | "Pine"     | 30       | 84         | 62
  fern          | "Fern"     | 72       | 128        | 62
  sage          | "Sage"     | 140      | 178        | 138
  lime          | "Lime"     | 180      | 200        | 84
  teal          | "Teal"     | 18       | 112        | 124
  sky           | "Sky"      | 136      | 186        | 226
  wine          | "Wine"     | 126      | 26         | 58
  poppy         | "Poppy"    | 208      | 44         | 44
  coral         | "Coral"    | 244      | 132        | 108
  blush         | "Blush"    | 246      | 182        | 186
  indigo        | "Indigo"   | 42       | 62         | 140
  lilac         | "Lilac"    | 184      | 154        | 220
  ink           | "Ink"      | 38       | 36         | 46
  bark          | "Bark"     | 104      | 68         | 42
  marigold      | "Marigold" | 238      | 156        | 36
  butter        | "Butter"   | 250      | 214        | 96
  plum          | "Plum"     | 104      | 56         | 138
  ivory         | "Ivory"    | 252      | 248        | 236
}

pub Floss is Json

// A dark thread would show through the linen from behind. That's one which is less than half as
// bright as white, with red, green and blue weighted as the eye weighs them.
pub fn Floss.is_dark(self) -> Bool { 299 * @red + 587 * @green + 114 * @blue < 1000 * 128 }

expect Floss.all.filter(floss => floss.is_dark())
  == [:pine, :fern, :teal, :wine, :poppy, :indigo, :ink, :bark, :plum]
