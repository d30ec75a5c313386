// The dose rate on every square, which is kept so that moving the cursor costs nothing.
import ./grid { Room, Square }
import ./radiation { Barrier, Rate, Source, rates_at, stated_rate }

pub type Shading { room: Room, sources: List<Source>, barriers: List<Barrier>, rates: List<Rate> }
  claim @shows(@room, @sources, @barriers)

// Whether every square of this room has the rate that these sources and barriers give it.
pub spec fn Shading.shows(self, room: Room, sources: [Source], barriers: [Barrier]) -> Bool {
  @room == room and @rates.size == room.area() and every square: Square {
    if room.has(square) {
      @rates[room.index_of(square)] == stated_rate(square, sources, barriers)
    }
  }
}

pub fn Shading.of(room: Room, sources: [Source], barriers: [Barrier]) -> Shading {
  claim result.shows(room, sources, barriers)

  squares = List.filled_by(room.area(), i => room.square_at(i))
  rates = rates_at(squares, sources, barriers)
  Shading { room, sources, barriers, rates }
}

pub fn Shading.is_of(self, room: Room, sources: [Source], barriers: [Barrier]) -> Bool {
  claim if result { @shows(room, sources, barriers) }

  @room == room and @sources == sources and @barriers == barriers
}

pub fn Shading.at(self, square: Square) -> Rate {
  claim result == stated_rate(square, @sources, @barriers)

  @rates[@room.index_of(square)]
}
