// The street graph, and how long it takes to drive across it.
import graph
import ./clock { Seconds }

pub type Junction = Size

pub data Street {
  name: Text,
  from: Junction,
  to: Junction,
  drive_seconds: Seconds,
  is_one_way: Bool = false,
}

// A street, driven in one direction.
pub data Pass { entry: Junction, exit: Junction }

pub fn Street.passes(self) -> List<Pass> {
  forward = Pass { entry: @from, exit: @to }
  if @is_one_way { [forward] } else { [forward, Pass { entry: @to, exit: @from }] }
}

// A site is a junction where a drive can begin or end. The others are only driven through.
//
// Pricing a bid looks up thousands of drives, so the time between each pair of sites is worked out
// once. That table is most of the program's memory, which is why it holds bare u32s.
pub type City { pub readonly junction_names: List<Text>, drives: List<List<u32>> }

const no_way = u32.max_value()

// The sites are the first `site_count` junctions.
pub fn City.new(take junction_names: List<Text>, site_count: Size, streets: [Street]) -> City {
  require site_count <= junction_names.size

  var edges = List<(Int, Int)>(), costs = List<u32>()
  for street in streets {
    for pass in street.passes() {
      edges.push((pass.entry, pass.exit))
      costs.push(u32(street.drive_seconds))
    }
  }

  count = junction_names.size
  network = graph.Network.from_edges(count, edges) else panic("streets end at known junctions")
  drives = List.filled_by(site_count, from => drives_from(network, costs, from, site_count))
  City { junction_names, drives }
}

fn drives_from(network: graph.Network, costs: [u32], from: Int, site_count: Size) -> List<u32> {
  // allow(slow-guard): it checks a list of one junction.
  paths = network.shortest_paths([from], costs)
  List.filled_by(site_count, to => {
    if paths.cost(to) is some(seconds) and seconds <= clock.horizon { u32(seconds) } else { no_way }
  })
}

// The quickest drive between two sites, or none if there's no way that any shift would have time
// for.
pub fn City.drive(self, from: Junction, to: Junction) -> Seconds? { Seconds.of(@drives[from][to]) }

pub spec fn City.has_sites(self, from: Junction, to: Junction) -> Bool {
  from < @drives.size and to < @drives[from].size
}
