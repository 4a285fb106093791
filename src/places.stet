// Limits each site's and console's connections, so that a faulty one can't shut the others out.
import ./access { Client, Refusal }

const places_per_client = 16

// A place goes by an id and not by a count, since a cleanup that's interrupted runs again.
pub type PlaceId = Size

pub type Occupancy { taken: Map<Client, List<PlaceId>> = Map(), next_id: PlaceId = 0 }
  // No site or console has more than 16 places, and no id stands for two of them.
  claim every _, ids in @taken {
    ids.size <= 16 and every id in ids { id < @next_id and ids.count(other => other == id) == 1 }
  }

pub locked port Places = Occupancy { add, remove }

spec fn Occupancy.ids_of(self, client: Client) -> [PlaceId] { @taken.get(client) else [] }

pub fn Occupancy.new() -> Occupancy { Occupancy {} }

fn Occupancy.add(edit self, client: Client) -> PlaceId? {
  // A client is refused only for its own connections, and takes nobody else's place.
  claim (result is none) == ((old self).ids_of(client).size == 16)
  claim every other: Client {
    @ids_of(other)
      == (old self).ids_of(other) + if other == client and result is some(id) { [id] } else { [] }
  }

  edit ids = @taken.get_or_insert(client, [])
  if ids.size >= places_per_client { return none }
  id = @next_id
  ids.push(id)
  @next_id += 1
  id
}

fn Occupancy.remove(edit self, client: Client, id: PlaceId) {
  claim @ids_of(client) == (old self).ids_of(client).filter(other => other != id)
  claim every other: Client {
    other == client or @ids_of(other) == (old self).ids_of(other)
  }

  if edit @taken.get(client) is some(ids) { ids.retain(other => other != id) }
}

// However a connection ends, even in a panic, this frees its place.
pub unique type Place { client: Client, id: PlaceId } cleanup Places.remove(client, id)

pub fn occupy(client: Client) -> Place {
  id = Places.add(client) else fail Refusal.too_many
  Place { client, id }
}
