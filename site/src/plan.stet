// The hunt that the author is writing, which is kept in the browser.
import storage
import ./sample { sample_hunt }

live saved = storage.slot("hunt", sample_hunt(), area: :unsent)

pub live hunt = @saved.value
