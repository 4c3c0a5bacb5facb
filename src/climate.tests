import ./samples { air_of, no_surfaces, season_of, two_layer_wall }
import ./wall { Air, SurfaceResistances }

fn climate_of(indoor: Air, outdoor: Air, surfaces: SurfaceResistances = no_surfaces) -> Climate {
  Climate(Wall { ..two_layer_wall(), surfaces }, season_of(365, indoor, outdoor))
}

fn Climate.plotted(self) -> Text {
  @saturation.points.map(point => "{point.x.to_fixed(2)}:{point.y.to_fixed(1)}").join(" ")
}

test "saturation has a point at each face, and at each row that the temperature passes" {
  expect climate_of(air_of(20, 50), air_of(-10, 50)).plotted()
    == "0.00:2400.0 0.67:1200.0 1.00:900.0 1.67:600.0 3.00:300.0"
  expect climate_of(air_of(-10, 50), air_of(20, 50)).plotted()
    == "0.00:300.0 0.67:600.0 1.00:900.0 1.67:1200.0 3.00:2400.0"
}

test "a joint that's at a row's temperature comes once" {
  expect climate_of(air_of(20, 50), air_of(0, 50)).plotted() == "0.00:2400.0 1.00:1200.0 3.00:600.0"
  expect climate_of(air_of(10, 50), air_of(10, 50)).plotted()
    == "0.00:1200.0 1.00:1200.0 3.00:1200.0"
}

test "a season condenses if the usual report would say so, even at a touch" {
  expect climate_of(air_of(20, 65), air_of(0, 80)).condenses
  expect not climate_of(air_of(20, 64.999999999), air_of(0, 80)).condenses
}

test "a surface is wet as soon as its air's vapor pressure reaches saturation there" {
  surfaces = SurfaceResistances { inner: 1, outer: 1 }
  expect climate_of(air_of(20, 75), air_of(0, 80), surfaces).wets_surface()
  expect climate_of(air_of(0, 80), air_of(20, 75), surfaces).wets_surface()
  expect not climate_of(air_of(20, 74.999999999), air_of(0, 100), surfaces).wets_surface()
  expect not climate_of(air_of(0, 100), air_of(20, 74.999999999), surfaces).wets_surface()
}
