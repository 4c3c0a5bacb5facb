// What the designer says about a wall, and the resistances that follow from it.
import printf
import ./fraction { Figure, Fraction, Positive, exactly, whole }
import ./saturation { Table }

pub type NonNegative = Figure where it >= 0
pub type Percent = Figure where 0 <= it <= 100

// The air on one side of the wall.
pub data Air {
  temperature: Figure,  // °C
  humidity: Percent,    // relative humidity
}

// The thermal resistance between each air and the wall, in m²K/W.
pub data SurfaceResistances { inner: NonNegative, outer: NonNegative }

pub type Kind = solid | gap

// How a layer resists heat. A gap has nowhere to keep a conductivity, so no later code can use one.
pub type ThermalResistance =
  | solid(conductivity: Positive)  // W/(m·K)
  | gap(resistance: Positive)      // m²K/W

pub type VaporResistance =
  | factor(mu: Positive)  // how many times more it resists than still air
  | stated(sd: Positive)  // the meters of still air that would resist as much

pub data Layer {
  name: Text,
  thickness: Positive,  // mm
  thermal: ThermalResistance,
  vapor: VaporResistance,
}

pub type Days = Int where it > 0

pub data Season { name: Text, days: Days, indoor: Air, outdoor: Air }

// Its table covers every air, so nothing that's worked out from a wall has to check that again.
pub data Wall {
  indoor: Air,
  outdoor: Air,
  surfaces: SurfaceResistances,
  layers: List<Layer>,  // from indoors to outdoors
  saturation: Table,
  seasons: List<Season> = [],
  water_limit: NonNegative? = none,  // g/m²
}
  where layers.size > 0
    and are_in_table(indoor, outdoor, saturation)
    and every season in seasons { are_in_table(season.indoor, season.outdoor, saturation) }

pub spec fn is_in_table(air: Air, table: Table) -> Bool { table.covers(exactly(air.temperature)) }

pub fn are_in_table(indoor: Air, outdoor: Air, table: Table) -> Bool {
  claim result == (is_in_table(indoor, table) and is_in_table(outdoor, table))

  table.reaches(indoor.temperature) and table.reaches(outdoor.temperature)
}

// Returns the wall between this season's airs.
pub fn Wall.in_season(self, season: Season) -> Wall {
  proved require are_in_table(season.indoor, season.outdoor, @saturation)

  Wall {
    indoor: season.indoor,
    outdoor: season.outdoor,
    surfaces: @surfaces,
    layers: @layers,
    saturation: @saturation,
  }
}

// What the reports call a layer. It's numbered, since two may have the same name.
pub fn Wall.layer_title(self, index: Int) -> Text {
  "{index + 1}. {printf.replace_control_chars(@layers[index].name)}"
}

pub type ThermalError =
  | gap_with_conductivity
  | gap_without_resistance
  | solid_with_resistance
  | solid_without_conductivity

// Decides what a layer is, from the thermal values that the designer gave it.
pub fn ThermalResistance.new(
  kind: Kind,
  conductivity: Positive?,
  resistance: Positive?,
) -> ThermalResistance {
  claim if kind is :gap and conductivity is not none { fails ThermalError.gap_with_conductivity }
  claim succeeds == match kind {
    :solid => conductivity is not none and resistance is none
    :gap => resistance is not none and conductivity is none
  }

  claim if succeeds {
    match result {
      :solid(value) => kind is :solid and conductivity == value
      :gap(value) => kind is :gap and resistance == value
    }
  }

  match kind {
    :solid => {
      if resistance is not none { fail ThermalError.solid_with_resistance }
      :solid(conductivity else fail ThermalError.solid_without_conductivity)
    }
    :gap => {
      if conductivity is not none { fail ThermalError.gap_with_conductivity }
      :gap(resistance else fail ThermalError.gap_without_resistance)
    }
  }
}

pub fn Layer.meters(self) -> Fraction { Fraction.from_figure(@thickness).over(Fraction(1000)) }

// In m²K/W.
pub fn Layer.thermal_resistance(self) -> Fraction {
  claim result.numerator.value() > 0
  claim result.exact() == match @thermal {
    :solid(conductivity) => exactly(@thickness).over(whole(1000)).over(exactly(conductivity))
    :gap(resistance) => exactly(resistance)
  }

  match @thermal {
    :solid(conductivity) => @meters().over(Fraction.from_figure(conductivity))
    :gap(resistance) => Fraction.from_figure(resistance)
  }
}

// In meters of still air.
pub fn Layer.vapor_resistance(self) -> Fraction {
  claim result.numerator.value() > 0
  claim result.exact() == match @vapor {
    :factor(mu) => exactly(@thickness).over(whole(1000)).times(exactly(mu))
    :stated(sd) => exactly(sd)
  }

  match @vapor {
    :factor(mu) => @meters().times(Fraction.from_figure(mu))
    :stated(sd) => Fraction.from_figure(sd)
  }
}
