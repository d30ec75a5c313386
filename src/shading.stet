// The dose rate on every square, which is kept so that moving the cursor costs nothing.
import ./grid { Room, Square }
import ./radiation { Barrier, Rate, Source, rate_at }

pub type Shading { room: Room, sources: List<Source>, barriers: List<Barrier>, rates: List<Rate> }

pub fn Shading.of(room: Room, sources: [Source], barriers: [Barrier]) -> Shading {
  rates = List.filled_by(room.area(), i => {
    rate_at(Square { x: i % room.width, y: i / room.width }, sources, barriers)
  })

  Shading { room, sources, barriers, rates }
}

pub fn Shading.is_of(self, room: Room, sources: [Source], barriers: [Barrier]) -> Bool {
  @room == room and @sources == sources and @barriers == barriers
}

pub fn Shading.at(self, square: Square) -> Rate { @rates[@room.index_of(square)] }
