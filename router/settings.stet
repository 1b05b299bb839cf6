// How one search differs from another. The legs say what a route has to run along, and these say
// what the search knows of, which lines it may use and what it charges for.

part of router

// What a search is asked to solve.
type Problem { terrain: read Terrain, legs: [Leg], settings: read Settings }
  claim are_legs(@legs)

// The defaults are the plain search's, which knows of no obstacles.
type Settings {
  manner: Manner = :spacious,
  // Whether a route pays for each pin's distance from its place.
  is_tethered: Bool = false,
  wariness: Wariness = :blind,
  // A leg that isn't in this list has the defaults.
  legs: List<LegSettings> = [],
}

// What a search can see of the loops that it makes.
type Wariness =
  | blind
  // A route pays for meeting itself.
  | wary
  // It also pays for starting anywhere but the first port, and for passing the second.
  | wary_between(Port, Port)

type LegSettings {
  // Lines besides the usual ones, for avoiding a loop or staying at a place.
  extra_lines: List<Line> = [],
  // The obstacles that it knows of.
  surroundings: Surroundings? = none,
  // Among obstacles, its search looks toward these first. That changes which route wins a tie.
  aims: List<Port> = [],
}

const plain_leg = LegSettings {}

fn Settings.of_leg(self, number: Size) -> read LegSettings { @legs.get(number) else plain_leg }

fn Settings.knows_obstacles(self) -> Bool { @legs.any(leg => leg.surroundings is not none) }

fn Settings.without_obstacles(self) -> Settings {
  Settings { ..self, legs: @legs.map(leg => LegSettings { ..leg, surroundings: none }) }
}
