// Where the slices go in a paperweight, as seen from above on a disc whose radius is 1.
import json { Json }
import math { pi, tau }
import random
import ../rules/seats { most_seats }
import ./point { Point }

pub table Pattern | label: Str {
  rings           | "Rings"
  circlets        | "Circlets"
  close_pack      | "Close pack"
}

pub Pattern is Json

pub data Spot { at: Point, radius: F64 }

// A spot, and which of the rods is shown there. A rod usually fills several.
pub data Placement { spot: Spot, rod: Size }

// Spots that look best with one rod, or with a few in turn.
type Group = List<Spot>

// Every pattern has a spot for each rod that can have a seat. Each group takes the next few rods,
// and they go round again if there are more groups than rods.
pub fn placements(pattern: Pattern, rod_count: Size) -> List<Placement> {
  require rod_count <= most_seats

  var placed = List<Placement>(), first = 0
  if rod_count == 0 { return placed }
  groups = groups_of(pattern)
  for number, period in periods(groups, rod_count) {
    for at, spot in groups[number] {
      placed.push(Placement { spot, rod: (first + at % period) % rod_count })
    }

    first += period
  }

  placed
}

// How many rods take turns in each group. That divides the group's size, to keep it symmetric.
fn periods(groups: [Group], rod_count: Size) -> List<Int> {
  var found = List.filled(groups.size, 1)
  while found.sum() < rod_count {
    var roomiest = 0
    for number, group in groups {
      if group.size * found[roomiest] > groups[roomiest].size * found[number] { roomiest = number }
    }

    found[roomiest] += 1
    while groups[roomiest].size % found[roomiest] != 0 { found[roomiest] += 1 }
  }

  found
}

fn groups_of(pattern: Pattern) -> List<Group> {
  match pattern {
    :rings => rings()
    :circlets => circlets()
    :close_pack => close_pack().map(spot => [spot])
  }
}

fn ring(count: Size, distance: F64, radius: F64, offset: F64 = 0.0) -> Group {
  List.filled_by(count, at => Spot {
    at: Point.toward(tau * (F64(at) + offset) / F64(count)) * distance,
    radius,
  })
}

// Each ring's slices touch one another, and the ring inside.
fn rings() -> List<Group> {
  var inside = 0.142
  var groups: List<Group> = [ring(1, 0.0, inside)]
  for count in [8, 12, 18, 24] {
    sine = (pi / F64(count)).sin()
    radius = inside * sine / (1.0 - sine)
    groups.push(ring(count, inside + radius, radius))
    inside += 2.0 * radius
  }

  groups
}

// Six small wreaths around a larger one, with the ground showing between them.
fn circlets() -> List<Group> {
  hubs = ring(6, 0.66, 0.125)
  wreaths = ring(8, 0.205, 0.075).flat_map(bead => List.filled_by(6, at => Spot {
    ..bead,
    at: hubs[at].at + bead.at.turned(tau * F64(at) / 6.0),
  }))

  [ring(1, 0.0, 0.18), ring(12, 0.255, 0.065), hubs, wreaths]
}

// Slices of mixed sizes, each pushed as near the middle as it will go.
fn close_pack() -> List<Spot> {
  var chance = random.new(7)
  var spots: List<Spot> = [Spot { at: Point {}, radius: 0.15 }]
  directions = ring(30, 1.0, 0.0).map(spot => spot.at)
  for number in 0..100 {
    // The last few are small, to fill the gaps.
    radius = if number < 60 { 0.08 + 0.06 * chance.float() } else { 0.052 }
    places =
      spots.flat_map(spot => directions.map(way => spot.at + way * (spot.radius + radius + 0.001)))
    if innermost_free(places, radius, spots) is some(spot) { spots.push(spot) }
  }

  spots
}

fn innermost_free(places: [Point], radius: F64, taken: [Spot]) -> Spot? {
  var found: Spot? = none, limit = 1.0 - radius
  for at in places {
    if at.length() < limit
        and taken.all(other => (at - other.at).length() >= radius + other.radius) {
      found = Spot { at, radius }
      limit = at.length()
    }
  }

  found
}
