// The mall's name and storefronts, as they were last sent. A screen that awaited them would be slow
// to return to with no signal, or would give way to an error, and her sign with it.
import ../../src/guide { Place }
import ../../src/mall

var last_name = ""
var last_places: List<Place>? = none

pub helper known_mall() {
  live sent_name = Server.mall.name()
  live sent_places = Server.guide.places()
  pub live name = @sent_name else @last_name
  pub live places = if @sent_places is none { @last_places } else { @sent_places }
  pub live failure = @sent_places.failure

  task remember {
    restart on @name, @places

    (@last_name, @last_places) = (@name, @places)
  }
}
