import ./icon { Look }

// A mark is a simple stroke that can stand alone, sit inside a base shape or be its badge.
pub table Mark  | label: Str      | keywords: Str                | strokes: Str {
  plus          | "plus"          | "add new create"             | "5,12 19,12; 12,5 12,19"
  minus         | "minus"         | "remove subtract less"       | "5,12 19,12"
  cross         | "x"             | "close cancel delete remove" | "6,6 18,18; 18,6 6,18"
  check         | "check"         | "done approve confirm"       | "4.5,12.5 9.5,17.5 19.5,7"
  up            | "up"            | "upload raise"               | "12,19.5 12,4.5; 5.5,11 12,4.5 18.5,11"
  down          | "down"          | "download save"              | "12,4.5 12,19.5; 5.5,13 12,19.5 18.5,13"
  left          | "left"          | "back previous"              | "19.5,12 4.5,12; 11,5.5 4.5,12 11,18.5"
  right         | "right"         | "forward next"               | "4.5,12 19.5,12; 13,5.5 19.5,12 13,18.5"
  alert         | "alert"         | "warning error problem"      | "12,4 12,12.5; 12,20"
  info          | "info"          | "about details hint"         | "12,4; 10,11.5 12,11.5 12,20"
  question      | "question"      | "help support"               | "6.5,7.5 ~235 14.5,12 ~-70 12,14; 12,21"
  play          | "play"          | "start run"                  | "8,5 19,12 8,19 z"
  pause         | "pause"         | "hold wait"                  | "7.5,5.5 7.5,18.5; 16.5,5.5 16.5,18.5"
  dots          | "dots"          | "more options menu"          | "4,12; 12,12; 20,12"
  lines         | "lines"         | "menu text list"             | "5,5 19,5; 5,12 19,12; 5,19 19,19"
  code          | "code"          | "source script developer"    | "8,6.5 2.5,12 8,17.5; 16,6.5 21.5,12 16,17.5"
  chevron_up    | "chevron-up"    | "collapse raise"             | "5,15 12,8 19,15"
  chevron_down  | "chevron-down"  | "expand dropdown"            | "5,9 12,16 19,9"
  chevron_left  | "chevron-left"  | "back previous"              | "15,5 8,12 15,19"
  chevron_right | "chevron-right" | "forward next"               | "9,5 16,12 9,19"
  undo          | "undo"          | "revert back history"        | "8.5,4.5 4,9 8.5,13.5; 4,9 14.5,9 ~180 14.5,20 10,20"
  redo          | "redo"          | "repeat forward"             | "15.5,4.5 20,9 15.5,13.5; 20,9 9.5,9 ~-180 9.5,20 14,20"
  refresh       | "refresh"       | "reload sync repeat"         | "20,15 ~315 19.8,8.5; 20.5,3.5 20.5,9 15,9"
  swap          | "swap"          | "exchange sync transfer"     | "4,7 20,7; 16,3 20,7 16,11; 20,17 4,17; 8,13 4,17 8,21"
  sort          | "sort"          | "order arrange"              | "7,4 7,20; 3,16 7,20 11,16; 12,5 21,5; 13,9.5 19,9.5; 15,14 17,14"
  taper         | "taper"         | "filter refine"              | "3,6 21,6; 7,12 17,12; 10.5,18 13.5,18"
  list          | "bullets"       | "list items menu"            | "4,6; 9,6 21,6; 4,12; 9,12 21,12; 4,18; 9,18 21,18"
  sliders       | "sliders"       | "settings options filter"    | "3,7 21,7; 8,4 8,10; 3,17 21,17; 16,14 16,20"
  maximize      | "maximize"      | "fullscreen expand"          | "4,20 20,4; 13,4 20,4 20,11; 4,13 4,20 11,20"
  crop          | "crop"          | "trim cut crop"              | "soft 6,2 6,18 22,18; soft 2,6 18,6 18,22"
  hash          | "hash"          | "tag label number"           | "4,9 21,9; 3,15 20,15; 10,3 8,21; 16,3 14,21"
  at            | "at"            | "email mention"              | "circle 12,12 4; 16,8 16,13 ~-180 21.4,13 ~-305 16.5,20.3"
  link          | "link"          | "attach url share"           | "9,7 7,7 ~-180 7,17 9,17; 15,7 17,7 ~180 17,17 15,17; 8,12 16,12"
  power         | "power"         | "shutdown exit"              | "12,3 12,12; 17.5,6.5 ~280 6.5,6.5"
  pulse         | "pulse"         | "activity health"            | "2,12 6,12 9,4 15,20 18,12 22,12"
  trend         | "trend"         | "chart analytics activity"   | "2,18 9,11 13,15 22,6; 16,6 22,6 22,12"
  bars          | "bars"          | "chart analytics signal"     | "6,20 6,15; 12,20 12,10; 18,20 18,4"
  wifi          | "wifi"          | "network signal"             | "2.5,9 ~85 21.5,9; 6.5,14 ~85 17.5,14; 12,19"
  export        | "export"        | "upload share"               | "soft 4,14 4,21 20,21 20,14; 12,15 12,3; 7,8 12,3 17,8"
  receive       | "import"        | "download save"              | "soft 4,14 4,21 20,21 20,14; 12,3 12,15; 7,10 12,15 17,10"
}

// Plain dots nearly vanish with no shape around them. A ring this small is filled by its own
// stroke, and so makes a dot that's twice as wide.
pub fn Mark.strokes_alone(self) -> Str {
  if self == :dots { "circle 4,12 1; circle 12,12 1; circle 20,12 1" } else { @strokes }
}

pub fn Mark.look(self) -> Look? {
  match self {
    :up | :down | :left | :right => :arrow
    :chevron_up | :chevron_down | :chevron_left | :chevron_right => :arrow
    :undo | :redo | :refresh | :swap | :sort | :maximize | :trend | :export | :receive => :arrow
    :check => :tick
    :cross => :cross
    else => none
  }
}
