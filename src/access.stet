// Who may see a verdict. Handlers look inside one only through these functions.
import server/http
import server/private_rows { Private, Reader }
import ./state { SavedVerdict }

// Who is asking. The field is private, so that handlers can't read a row themselves.
pub check Viewer { reader: Reader }

pub fn Viewer.id(self) -> Str { @reader.owner }

pub fn viewer_for(caller: http.SignedIn<Text>) -> Viewer {
  claim result.reader.owner == caller.id

  Viewer { reader: private_rows.read_as(caller.id) }
}

// Returns none if the verdict is someone else's.
pub fn read_verdict(viewer: Viewer, stored: Private<SavedVerdict>) -> read SavedVerdict? {
  claim if result is not none { stored.owner == viewer.reader.owner }

  stored.read(viewer.reader)
}
