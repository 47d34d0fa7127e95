// The three terraces of rock, and the places on them where a coral can grow.
import shading { random, sin }
import ../rules/lamp { Spot }

// Terrace 0 is the farthest from the viewer, and the highest in the picture.
pub const terrace_count = 3
const sites_per_terrace = 27

pub data Site { spot: Spot, terrace: Int }

pub const sites: List<Site> = List.filled_by(terrace_count * sites_per_terrace, k => site(k))

// The top edge of a terrace. The reef climbs a little toward the harbor.
pub fn crest(terrace: F32, x: F32) -> F32 {
  mounds = sin(x * 0.0062 + terrace * 2.3 + 0.6) * 30 + sin(x * 0.0151 + terrace * 4.1) * 12
  618 + terrace * 80 - x * 0.022 + mounds * (1 - terrace * 0.22)
}

fn site(number: Int) -> Site {
  (terrace, column) = (number / sites_per_terrace, number % sites_per_terrace)
  x = 45 + (F32(column) + random(number) * 0.7 - 0.35) * 58
  y = crest(F32(terrace), x) + 7 + random(number + 500).powi(2) * 24
  Site { spot: Spot { x: x.to_int_clamped(0, 1600), y: y.to_int_clamped(0, 900) }, terrace }
}

pub fn terrace_of(spot: Spot) -> Int {
  sites.first_where(site => site.spot == spot)?.terrace else panic("a coral grows only on a site")
}

test "no two sites are in the same place" {
  expect Set.of(sites.map(site => (site.spot.x, site.spot.y))).size == sites.size
}
