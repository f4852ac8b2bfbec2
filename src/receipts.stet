// Saves a write whose reply is too large to keep. The store keeps a write's response for a day, in
// case of a retry, and no quota counts that. So it gets a small receipt, and each reply is made
// from the receipt.
import json { Json }
import server/http { Request, Response, SignedIn }
import server/saved_state { Edit }
import ./state { database, State }

pub data Written<Receipt> { receipt: Receipt, is_repeat: Bool }

// Marks the reply to a retry as the store would have.
pub fn Written.reply(self, take response: Response) -> Response {
  if @is_repeat { response.as_repeat() } else { response }
}

pub inline fn write<Receipt: Json + Owned>(
  request: Request,
  caller: SignedIn<Text>,
  change: Edit<State, Receipt>,
) -> Written<Receipt> {
  kept = database.write(request, caller, (state, tx) => {
    http.json_of(200, change(edit state, edit tx))
  })

  body = kept.bytes() else panic("a receipt has a body")
  receipt = json.decode<Receipt>(body) catch _ { panic("a receipt is saved as JSON") }
  Written { receipt, is_repeat: kept.is_repeat }
}
