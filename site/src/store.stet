// The teacher's classes, which are saved in the browser.
import storage
import ./rules/sample { sample_class }
import ./rules/school { School }

live saved = storage.slot("seat-shuffle", School { classes: [sample_class()] }, area: :unsent)

pub live class = @saved.value.open_class()
pub live chart = @class.chart
