// These are the base shapes that carry marks.
import ./compose { Base, spot }
import ./marks { Mark }

const edits: List<Mark> = [:plus, :minus, :cross, :check]

const framed: List<Mark> = [
  :plus, :minus, :cross, :check, :up, :down, :left, :right, :alert, :info, :question, :play, :pause,
  :dots,
]

pub const bases: List<Base> = [
  Base {
    name: "file",
    keywords: "file document page",
    body: "soft 4,2 14.5,2 20,7.5 20,22 4,22 z",
    details: "13,2 13,9 20,9",
    insets: [:plus, :minus, :cross, :check, :lines],
    inset_spot: spot(12.0, 13.0, 0.55),
    badges: [:plus, :minus, :cross, :check, :up, :down],
  },
  Base {
    name: "folder",
    keywords: "folder directory project",
    body: "soft 2,4 9.5,4 12,7 22,7 22,20 2,20 z",
    insets: edits,
    inset_spot: spot(12.0, 13.5, 0.45),
    badges: [:plus, :minus, :cross, :check, :up, :down],
  },
  Base {
    name: "user",
    keywords: "user person account profile",
    body: "circle 12,6.5 4; 4,21 ~90 10.5,14.5 13.5,14.5 ~90 20,21 z",
    badges: edits,
  },
  Base {
    name: "chat",
    keywords: "chat message comment",
    body: "soft 3,3 21,3 21,17 8,17 3,22 z",
    insets: [:plus, :check, :dots],
    inset_spot: spot(12.0, 10.0, 0.5),
    badges: [:plus, :cross],
  },
  Base {
    name: "mail",
    keywords: "email message inbox",
    body: "box 2,4.5 22,19.5",
    details: "soft 2,7.5 12,14 22,7.5",
    badges: [:plus, :cross, :check, :right],
  },
  Base {
    name: "calendar",
    keywords: "calendar date event schedule",
    body: "box 3,4.5 21,21.5",
    details: "3,10 21,10",
    extras: "8,2 8,6; 16,2 16,6",
    insets: [:plus, :cross, :check],
    inset_spot: spot(12.0, 13.5, 0.5),
    badges: [:plus, :cross, :check],
  },
  Base {
    name: "cloud",
    keywords: "cloud online storage weather",
    body: "7,20 ~180 6,10.1 ~170 17.5,10 ~170 17.5,20 z",
    insets: [:up, :down, :check],
    inset_spot: spot(11.8, 13.0, 0.45),
    badges: [:up, :down, :check],
  },
  Base {
    name: "bell",
    keywords: "notification alarm reminder",
    body: "3.5,17 ~-45 6,10.5 6,8.5 ~180 18,8.5 18,10.5 ~-45 20.5,17 z",
    extras: "10,21 ~-70 14,21",
    badges: [:plus, :cross, :check],
  },
  Base {
    name: "bookmark",
    keywords: "bookmark favorite keep",
    body: "soft 5,2.5 19,2.5 19,22 12,17.5 5,22 z",
    insets: [:plus, :minus],
    inset_spot: spot(12.0, 10.0, 0.45),
    badges: [:plus, :minus],
  },
  Base {
    name: "heart",
    keywords: "favorite like love health",
    body: "12,21 3.8,12.6 ~185 12,5.9 ~185 20.2,12.6 z",
    badges: [:plus, :minus],
  },
  Base {
    name: "star",
    keywords: "favorite rating like",
    body: "12,2.5 15.1,8.7 22,9.8 17,14.6 18.2,21.5 12,18.2 5.8,21.5 7,14.6 2,9.8 8.9,8.7 z",
    badges: [:plus, :minus],
  },
  Base {
    name: "shield",
    keywords: "security protect privacy",
    body: "12,2 ~-30 20,5 20,12 ~72 12,22 ~72 4,12 4,5 ~-30 z",
    insets: [:check, :cross, :alert],
    inset_spot: spot(12.0, 11.8, 0.48),
    badges: [:check, :cross],
  },
  Base {
    name: "image",
    keywords: "image photo picture",
    body: "box 3,3 21,21",
    details: "circle 8.5,8.5 0.7; soft 6,21 16,11 21,16",
    badges: [:plus, :cross, :up, :down],
  },
  Base {
    name: "pin",
    keywords: "location place map",
    body: "12,22 ~42 4.5,9.5 ~180 19.5,9.5 ~42 z",
    details: "circle 12,9.5 2.5",
    insets: [:plus, :check],
    inset_spot: spot(12.0, 10.0, 0.45),
    badges: [:plus, :check],
  },
  Base {
    name: "bag",
    keywords: "shop cart buy",
    body: "soft 5,7.5 19,7.5 20.5,22 3.5,22 z",
    extras: "8,7.5 8,6 ~180 16,6 16,7.5",
    insets: [:plus, :check],
    inset_spot: spot(12.0, 14.7, 0.45),
    badges: [:plus, :check],
  },
  Base {
    name: "monitor",
    keywords: "screen display desktop device",
    body: "box 2,3 22,17",
    extras: "12,17 12,21; 8,21 16,21",
    insets: [:play, :code, :up],
    inset_spot: spot(12.0, 10.0, 0.46),
  },
  Base {
    name: "database",
    keywords: "database storage server",
    body: "4,5 ~70 20,5 20,19 ~70 4,19 z",
    details: "4,5.5 ~-70 20,5.5; 4,12 ~-70 20,12",
    badges: [:plus, :cross, :check],
  },
  Base {
    name: "circle",
    keywords: "circle round record",
    body: "circle 12,12 10",
    insets: framed,
    is_frame: true,
  },
  Base {
    name: "square",
    keywords: "square stop checkbox",
    body: "box 3,3 21,21",
    insets: framed,
    is_frame: true,
  },
  Base {
    name: "triangle",
    keywords: "triangle delta",
    body: "soft 12,2 23,21 1,21 z",
    insets: [:alert],
    inset_spot: spot(12.0, 13.4, 0.45),
    is_frame: true,
  },
  Base {
    name: "diamond",
    keywords: "diamond milestone",
    body: "soft 12,1 23,12 12,23 1,12 z",
    insets: [:plus, :minus, :alert, :info, :question],
    inset_spot: spot(12.0, 12.0, 0.5),
    is_frame: true,
  },
]
