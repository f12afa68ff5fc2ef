// Which MIDI channel each voice plays on.

pub type Channel = Int where 1 <= it <= 16
type ChannelList = List<Channel> where 1 <= it.size <= 16

pub type Channels { pub readonly list: ChannelList }

// Channel 10 is usually drums.
pub const all_but_drums = Channels { list: [1, 2, 3, 4, 5, 6, 7, 8, 9, 11, 12, 13, 14, 15, 16] }

// Voices count from 0.
pub fn Channels.of_voice(self, voice: Size) -> Channel { @list[voice % @list.size] }

pub Channels is Shown {
  fn text(self) -> Text { @list.map(channel => "{channel}").join(",") }
}

pub Channels is FromText {
  misfit = "must be one to sixteen channels from 1 to 16, as in 3,16"

  fn read(text: Str) -> Channels? {
    var list = List<Channel>()
    for word in text.split(',') { list.push(try Channel.of(try word.parse_digits(10))) }
    Channels { list: try ChannelList.of(list) }
  }
}
