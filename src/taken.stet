// Keeps track of which slots are taken at all of the gateways, and finds a free one for an order.
import ./gateway { Gateway, comes_before }
import ./orders { Crossing }
import ./records { Holder }
import ./sheet { Place, is_at, place_of }

pub type Taken { gateways: Map<Text, Gateway> }

pub spec fn Taken.has(self, place: Place) -> Bool {
  @gateways.get(place.gateway) is some(gateway) and gateway.is_taken(place.slot.address())
}

pub fn Taken.add(edit self, place: Place) {
  claim every other: Place { @has(other) == (other == place or (old self).has(other)) }

  @gateways.get_or_insert(place.gateway, Gateway.new()).occupy(place.slot.address())
}

pub fn Taken.of(holders: [Holder]) -> Taken {
  claim every place: Place {
    result.has(place) == any holder in holders { is_at(holder, place) }
  }

  var taken = Taken { gateways: Map() }
  for holder in holders { taken.add(place_of(holder)) }

  taken
}

pub fn Taken.first_free(self, crossing: Crossing) -> Place? {
  claim if result is some(found) {
    found.gateway == crossing.gateway and crossing.allows(found.slot) and not @has(found)
  }

  claim every other: Place {
    if other.gateway == crossing.gateway and crossing.allows(other.slot) and not @has(other) {
      result is some(found) and not comes_before(other.slot.address(), found.slot.address())
    }
  }

  // Nothing is taken yet at a gateway that has only spare records.
  gateway = @gateways.get(crossing.gateway) else Gateway.new()
  prove every other: Place {
    if other.gateway == crossing.gateway { @has(other) == gateway.is_taken(other.slot.address()) }
  }

  address = try gateway.first_free(crossing.first, crossing.last)
  Place { gateway: crossing.gateway, slot: address.slot() }
}
