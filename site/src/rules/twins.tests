import ../catalog/catalog
import ./helpers { thumbnails_named }

test "home and home-solid are each other's twins, and plus and a badged icon have none" {
  icons = thumbnails_named("home home-solid plus file-plus-solid file-plus-badge")
  expect twin_of(icons, "home")?.name == "home-solid"
  expect twin_of(icons, "home-solid")?.name == "home"
  expect twin_of(icons, each("plus", "file-plus-badge", "file-plus", "comet")) is none
}

test "every icon but a stroke or a badged one has a twin, which is drawn with the same lines" {
  icons = catalog.build().map(icon => Thumbnail { icon, ink: [], glance: [] })
  expect icons.count(entry => twin_of(icons, entry.icon.name) is not none) == 308
  for entry in icons {
    own = entry.icon
    expect (twin_of(icons, own.name) is none) == (own.build is :stroke | :badged)
    twin = twin_of(icons, own.name) else continue
    expect twin.drawing.strokes + twin.drawing.cuts == own.drawing.strokes + own.drawing.cuts
    expect twin.keywords() == own.keywords() and twin.is_solid() != own.is_solid()
  }
}
