// A choice among the house's rooms.
import ../desk
import ../rules/ids { RoomId }

pub view RoomSelect(label: Str, chosen: RoomId, on.choose: RoomId) {
  <label>
    {label}
    <select value={Int(chosen)} on.change={on.choose(RoomId(value))}>
      for room in desk.book.rooms { <option value="{Int(room.id)}">{room.name}</option> }
    </select>
  </label>
}
