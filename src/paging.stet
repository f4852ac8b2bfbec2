// The form of every list that the API sends.
import json { Json }

pub type PageSize = Int where 1 <= it <= 200

// `next` is the `from` of the following page, and null on the last one.
pub data Page<T> { items: List<T>, next: Text? }
pub Page<T: Json> is Json { writes_null = true }
