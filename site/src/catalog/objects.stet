// These base shapes are everyday things, which stand alone.
import ./compose { Base }

pub const bases: List<Base> = [
  Base {
    name: "home",
    keywords: "home house dashboard",
    body: "soft 3,10 12,2.3 21,10 21,21 3,21 z",
    details: "9.5,21 9.5,14 14.5,14 14.5,21",
  },
  Base {
    name: "magnifier",
    keywords: "search find zoom",
    body: "circle 10.5,10.5 7.5",
    extras: "16,16 21,21",
  },
  Base {
    name: "binoculars",
    keywords: "search find explore",
    body: "circle 6,16.5 4; circle 18,16.5 4",
    extras: "soft 2.2,15 5,4 10,4 10,16.5; soft 21.8,15 19,4 14,4 14,16.5; 10,9 14,9",
  },
  Base {
    name: "gear",
    keywords: "settings options preferences",
    body: "9.4,5.3 9.9,2.2 14.1,2.2 14.6,5.3 16.5,6.4 19.4,5.3 21.5,8.9 19.1,10.9 "
      + "19.1,13.1 21.5,15.1 19.4,18.7 16.5,17.6 14.6,18.7 14.1,21.8 9.9,21.8 9.4,18.7 "
      + "7.5,17.6 4.6,18.7 2.5,15.1 4.9,13.1 4.9,10.9 2.5,8.9 4.6,5.3 7.5,6.4 z",
    details: "circle 12,12 2.7",
  },
  Base {
    name: "wrench",
    keywords: "settings tool repair",
    body: "17.5,3.3 ~-135 9.6,10.9 3.6,16.9 ~180 7.1,20.4 13.1,14.4 ~-135 20.7,6.5 17,10.2 13.8,7 z",
  },
  Base {
    name: "toggle",
    keywords: "switch preferences options",
    body: "8,6 16,6 ~180 16,18 8,18 ~180 z",
    details: "circle 16,12 2",
  },
  Base {
    name: "trash",
    keywords: "delete remove bin",
    body: "soft 5,6.5 19,6.5 18,22 6,22 z",
    details: "10,11.5 10,17; 14,11.5 14,17",
    extras: "3,6.5 21,6.5; soft 8.5,6.5 8.5,2.5 15.5,2.5 15.5,6.5",
  },
  Base {
    name: "eraser",
    keywords: "delete clear erase eraser",
    body: "soft 14,2.5 22,10.5 11.5,21 7,21 1.5,15 z",
    details: "7.5,9 15.5,17",
    extras: "11,21 21,21",
  },
  Base {
    name: "backspace",
    keywords: "delete clear erase backspace",
    body: "soft 1.5,12 8,5 22,5 22,19 8,19 z",
    details: "11.5,9.5 16.5,14.5; 16.5,9.5 11.5,14.5",
  },
  Base {
    name: "pencil",
    keywords: "edit write draw",
    body: "3,21 4.3,15.5 16,3.8 ~180 20.2,8 8.5,19.7 z",
    details: "14,5.8 18.2,10",
  },
  Base {
    name: "nib",
    keywords: "edit draw vector",
    body: "12,22 5,12 9,6 15,6 19,12 z",
    details: "12,22 12,13",
    extras: "8,2.5 16,2.5",
  },
  Base {
    name: "scissors",
    keywords: "cut trim snip",
    body: "circle 6,6 3; circle 6,18 3",
    extras: "8.3,8 21,19; 8.3,16 21,5",
  },
  Base {
    name: "copy",
    keywords: "copy duplicate",
    body: "box 8,8 21,21",
    extras: "soft 4,16 3,16 3,3 16,3 16,4",
  },
  Base {
    name: "clipboard",
    keywords: "paste copy task",
    body: "soft 4,4 8,4 9,2 15,2 16,4 20,4 20,22 4,22 z",
    details: "9,7.5 15,7.5",
  },
  Base {
    name: "note",
    keywords: "note document memo",
    body: "soft 3,3 21,3 21,15 15,21 3,21 z",
    details: "soft 14,21 14,14 21,14",
  },
  Base {
    name: "book",
    keywords: "read document help library",
    body: "2,4 8,4 ~65 12,6.5 ~65 16,4 22,4 22,18.5 16,18.5 ~-65 12,21 ~-65 8,18.5 2,18.5 z",
    details: "12,6.5 12,21",
  },
  Base {
    name: "disk",
    keywords: "save storage",
    body: "soft 3,3 16,3 21,8 21,21 3,21 z",
    details: "7.5,21 7.5,14 16.5,14 16.5,21; 7.5,3 7.5,8 14,8",
  },
  Base {
    name: "printer",
    keywords: "print paper",
    body: "box 2,9 22,18",
    details: "6,13",
    extras: "6,9 6,3 18,3 18,9; 7,18 7,22 17,22 17,18",
  },
  Base {
    name: "archive",
    keywords: "archive storage backup",
    body: "soft 4,9 4,21 20,21 20,9; 20,9 4,9",
    details: "10,13.5 14,13.5",
    extras: "2,3.5 22,3.5 22,9 2,9 z",
  },
  Base {
    name: "inbox",
    keywords: "inbox email archive",
    body: "soft 2,12 6,4 18,4 22,12 22,20 2,20 z",
    details: "2,12.5 8,12.5 10,15.5 14,15.5 16,12.5 22,12.5",
  },
  Base {
    name: "plane",
    keywords: "send share message",
    body: "21.5,2.5 15,21.5 11,13 2.5,9 z",
    details: "21.5,2.5 11,13",
  },
  Base {
    name: "nodes",
    keywords: "share network",
    body: "circle 18,5 3; circle 6,12 3; circle 18,19 3",
    extras: "8.7,10.4 15.3,6.6; 8.7,13.6 15.3,17.4",
  },
  Base { name: "bubble", keywords: "chat comment message", body: "4,16 ~325 8,20 2.5,21.5 z" },
  Base {
    name: "smile",
    keywords: "emoji happy like",
    body: "circle 12,12 10",
    details: "8.7,9.3; 15.3,9.3; 7.8,14.3 ~-110 16.2,14.3",
  },
  Base {
    name: "frown",
    keywords: "sad dislike unhappy",
    body: "circle 12,12 10",
    details: "8.7,9.3; 15.3,9.3; 8,16.3 ~100 16,16.3",
  },
  Base {
    name: "id-card",
    keywords: "profile account contact",
    body: "box 2,4.5 22,19.5",
    details: "circle 8.5,10 1; 6,15.5 ~80 11,15.5; 15,10 18,10; 15,14 18,14",
  },
  Base {
    name: "lock",
    keywords: "lock security privacy password",
    body: "box 4,10.5 20,21.5",
    details: "12,15 12,17",
    extras: "7.5,10.5 7.5,7 ~180 16.5,7 16.5,10.5",
  },
  Base {
    name: "unlock",
    keywords: "unlock open access",
    body: "box 4,10.5 20,21.5",
    details: "12,15 12,17",
    extras: "7.5,10.5 7.5,7 ~160 16.2,5.5",
  },
  Base {
    name: "key",
    keywords: "password access unlock",
    body: "circle 7.5,16.5 5",
    extras: "11.2,12.8 21,3; 17.5,6.5 21,10",
  },
  Base {
    name: "eye",
    keywords: "view preview show",
    body: "2,12 ~135 22,12 ~135 z",
    details: "circle 12,12 2.7",
  },
  Base {
    name: "clock",
    keywords: "time recent schedule wait",
    body: "circle 12,12 10",
    details: "12,6.5 12,12 16,14",
  },
  Base {
    name: "stopwatch",
    keywords: "time timer alarm",
    body: "circle 12,14 8",
    details: "12,14 15,11",
    extras: "9.5,2 14.5,2",
  },
  Base {
    name: "hourglass",
    keywords: "time timer wait",
    body: "7,2.5 17,2.5 17,7 12,12 7,7 z; 12,12 17,17 17,21.5 7,21.5 7,17 z",
    extras: "5,2.5 19,2.5; 5,21.5 19,21.5",
  },
  Base {
    name: "globe",
    keywords: "web language online network",
    body: "circle 12,12 10",
    details: "2,12 22,12; 12,2 ~90 12,22; 12,2 ~-90 12,22",
  },
  Base {
    name: "compass",
    keywords: "explore navigate map",
    body: "circle 12,12 10",
    details: "16.2,7.8 14.1,14.1 7.8,16.2 9.9,9.9 z",
  },
  Base {
    name: "target",
    keywords: "goal location focus",
    body: "circle 12,12 10",
    details: "circle 12,12 5.5; circle 12,12 1",
  },
  Base {
    name: "map",
    keywords: "map navigate place",
    body: "3,6 9,3 15,6 21,3 21,18 15,21 9,18 3,21 z",
    details: "9,3 9,18; 15,6 15,21",
  },
  Base {
    name: "flag",
    keywords: "report milestone goal",
    body: "5,3 20,3 16.5,8.5 20,14 5,14 z",
    extras: "5,14 5,22",
  },
  Base {
    name: "tag",
    keywords: "tag label price",
    body: "soft 2.5,2.5 12,2.5 22.5,13 13,22.5 2.5,12 z",
    details: "circle 7.7,7.7 0.5",
  },
  Base {
    name: "cart",
    keywords: "cart shop buy",
    body: "soft 5.3,7 22,7 19.5,16 7.5,16 z",
    extras: "2,2.5 4.5,2.5 6,9.5; circle 9,20.7 0.7; circle 18,20.7 0.7",
  },
  Base {
    name: "card",
    keywords: "payment buy money",
    body: "box 2,5 22,19",
    details: "2,10 22,10",
  },
  Base {
    name: "wallet",
    keywords: "payment money balance",
    body: "box 3,7 21,21",
    details: "circle 16.3,14 0.5",
    extras: "soft 3,10 3,3 18,3 18,7",
  },
  Base {
    name: "gift",
    keywords: "gift reward present",
    body: "box 3,8 21,21",
    details: "12,8 12,21; 3,13 21,13",
    extras: "12,8 ~-70 7.5,3 ~-180 7.5,8; 12,8 ~70 16.5,3 ~180 16.5,8",
  },
  Base {
    name: "briefcase",
    keywords: "work project business",
    body: "box 2,7 22,21",
    details: "2,12.5 ~-40 22,12.5",
    extras: "soft 8,7 8,3 16,3 16,7",
  },
]
