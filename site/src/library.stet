// The page's state, which is one Reader, saved in the browser. The views get the catalog only from
// here, as glimpses.
import storage
import ./catalog
import ./reader { Reader }

live saved = storage.slot("reader", Reader {})

pub live reader = @saved.value
pub live glimpses = @reader.survey(catalog.all)
