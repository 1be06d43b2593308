// The register, which is saved in the browser.
import storage
import ./sample/foundry

live slot = storage.slot("register", foundry.register())

pub live register = @slot.value
