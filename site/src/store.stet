// The owner's cafe, which is saved in the browser.
import storage
import ./rules/cafe { Cafe }
import ./rules/sample

live saved = storage.slot("cafe", sample.cafe())

pub live cafe: Cafe = @saved.value
