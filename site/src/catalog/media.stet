// These base shapes are for media, devices and editors.
import ./compose { Base }

pub const bases: List<Base> = [
  Base {
    name: "camera",
    keywords: "photo picture capture",
    body: "soft 2,7 7,7 9,4 15,4 17,7 22,7 22,20 2,20 z",
    details: "circle 12,13 3.2",
  },
  Base {
    name: "video",
    keywords: "video movie record",
    body: "box 2,6 16,18; 16,11 22,7.5 22,16.5 16,13 z",
  },
  Base {
    name: "film",
    keywords: "video movie clip",
    body: "box 3,3 21,21",
    details: "8,3 8,21; 16,3 16,21; 3,9 8,9; 3,15 8,15; 16,9 21,9; 16,15 21,15",
  },
  Base {
    name: "microphone",
    keywords: "record voice audio",
    body: "9,5 ~180 15,5 15,11 ~180 9,11 z",
    extras: "5,11 ~-180 19,11; 12,18 12,22",
  },
  Base {
    name: "speaker",
    keywords: "volume sound audio",
    body: "2.5,9 6.5,9 12,4.5 12,19.5 6.5,15 2.5,15 z",
    extras: "16,9 ~70 16,15; 19,5.5 ~85 19,18.5",
  },
  Base {
    name: "music",
    keywords: "music song audio",
    body: "circle 6,18 3; circle 18,16 3",
    extras: "9,18 9,5 21,3 21,16",
  },
  Base {
    name: "headphones",
    keywords: "music sound listen",
    body: "box 3,14 8,21; box 16,14 21,21",
    extras: "3,16 3,12 ~180 21,12 21,16",
  },
  Base { name: "phone", keywords: "mobile call device", body: "box 6,2 18,22", details: "12,18" },
  Base {
    name: "tablet",
    keywords: "tablet screen device",
    body: "box 4,2 20,22",
    details: "12,18",
  },
  Base {
    name: "laptop",
    keywords: "computer desktop device",
    body: "box 4,4.5 20,15.5",
    extras: "2,19.5 22,19.5",
  },
  Base {
    name: "terminal",
    keywords: "console script developer",
    body: "box 2,4 22,20",
    details: "6.5,9 9.5,12 6.5,15; 13,15 17,15",
  },
  Base {
    name: "battery",
    keywords: "battery energy charge",
    body: "box 2,7 18.5,17",
    details: "6,11 6,13; 10,11 10,13",
    extras: "22,10.5 22,13.5",
  },
  Base {
    name: "bolt",
    keywords: "energy flash charge",
    body: "13.5,2 4,14 11.5,14 10.5,22 20,10 12.5,10 z",
  },
  Base {
    name: "bulb",
    keywords: "idea hint light",
    body: "9,17.5 8,14 ~285 16,14 15,17.5 z",
    extras: "10,21.5 14,21.5",
  },
  Base {
    name: "sun",
    keywords: "light brightness day",
    body: "circle 12,12 4",
    extras: "12,2 12,4; 12,20 12,22; 2,12 4,12; 20,12 22,12; "
      + "5,5 6.3,6.3; 17.7,17.7 19,19; 5,19 6.3,17.7; 17.7,6.3 19,5",
  },
  Base { name: "moon", keywords: "dark night sleep", body: "11,3 ~-165 21,13 ~257 z" },
  Base { name: "drop", keywords: "color water ink", body: "12,2.5 17.7,10.7 ~250 6.3,10.7 z" },
  Base {
    name: "layers",
    keywords: "layers stack depth",
    body: "12,3 22,8.5 12,14 2,8.5 z",
    extras: "2,15 12,20.5 22,15",
  },
  Base {
    name: "grid",
    keywords: "grid apps dashboard layout",
    body: "box 3,3 10,10; box 14,3 21,10; box 3,14 10,21; box 14,14 21,21",
  },
  Base { name: "sidebar", keywords: "layout panel", body: "box 3,3 21,21", details: "9,3 9,21" },
  Base {
    name: "table",
    keywords: "table grid spreadsheet",
    body: "box 3,3 21,21",
    details: "3,9 21,9; 3,15 21,15; 12,9 12,21",
  },
  Base {
    name: "pie",
    keywords: "chart analytics portion",
    body: "circle 12,12 10",
    details: "12,2 12,12 22,12",
  },
  Base {
    name: "funnel",
    keywords: "filter refine",
    body: "2.5,3.5 21.5,3.5 14,12.5 14,21 10,18.5 10,12.5 z",
  },
  Base {
    name: "cube",
    keywords: "package object archive",
    body: "soft 12,2 21,7 21,17 12,22 3,17 3,7 z",
    details: "3.5,7.3 12,12 20.5,7.3; 12,12 12,21.5",
  },
  Base {
    name: "cursor",
    keywords: "select pointer",
    look: :arrow,
    body: "4,4 21,10.5 13.3,13.3 10.5,21 z",
  },
]
