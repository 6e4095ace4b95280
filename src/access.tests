// For a test that loads a ship's rows itself, outside any request.
pub fn ship_with_id(id: Int) -> Ship { Ship { id } }
