// Finds the junctions where the map would let a visitor down.
import graph
import ../../src/junctions { Junction }
import ../../src/passages { Passage }
import ../../src/storefronts { Storefront }

pub table Problem | advice: Str {
  cut_off         | "Cut off from the rest of the mall."
  stairs_only     | "Can be reached only by stairs."
  no_storefront   | "Has no storefront for a lost visitor to pick."
}

pub data Finding { junction: Junction, problem: Problem }

// Passages that staff have shut are left out, but hours and closures aren't considered. The worst
// findings come first, and each junction has at most one.
pub fn findings(
  all_junctions: [Junction],
  all_passages: [Passage],
  all_storefronts: [Storefront],
) -> List<Finding> {
  usable = all_passages.filter(passage => not passage.is_shut)
  connected = largest_group(all_junctions, usable)
  step_free = largest_group(connected, usable.filter(passage => not passage.details.has_stairs))
  found = all_junctions.filter_map(junction => {
    if not connected.has(junction) { return Finding { junction, problem: :cut_off } }
    if not step_free.has(junction) { return Finding { junction, problem: :stairs_only } }
    if all_storefronts.any(it => it.details.junction_id == junction.id) { return none }
    Finding { junction, problem: :no_storefront }
  })

  found.sorted_by(finding => Int(finding.problem))
}

// The most of these junctions that these passages join to one another.
fn largest_group(among: [Junction], links: [Passage]) -> List<Junction> {
  var sets = graph.UnionFind.new()
  for link in links {
    first = among.find_where(it => it.id == link.details.first.junction_id) else continue
    second = among.find_where(it => it.id == link.details.second.junction_id) else continue
    _ = sets.union(first, second)
  }

  var groups = Map<Int, List<Junction>>()
  for i, junction in among { groups.get_or_insert(sets.find(i), []).push(junction) }
  groups.values().max_by(group => group.size) else []
}
