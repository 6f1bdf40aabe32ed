// The first screen, which anyone may read.
import ../../src/readers
import ./layout { Layout }
import ./language_picker { LanguagePicker, my_languages }

view BoardScreen() at "/" in Layout {
  live saved_ranking = await Server.readers.my_ranking()
  live mine = my_languages(@saved_ranking)

  <h1>"Your languages"</h1>
  <LanguagePicker mine={@mine}/>
}
