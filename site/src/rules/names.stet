// There are more of these than there are children, so no two children need share one.
pub const all: List<Text> = """
  Ada Alfie Amara Anton Arlo Asha Bea Benny Bruno Carmen Cass Chen Clem Cleo Dara Dev Dolly Dot Edie
  Eli Elsa Emeka Esme Ezra Farah Felix Fern Finn Flora Gus Greta Hana Hank Hattie Hugo Ida Idris Imani
  Ines Ivo Ivy Jonah Josie Juno Kai Kenji Kit Kofi Lars Leila Lena Leo Lola Lou Mabel Marco Maya Mei
  Milo Mina Nadia Ned Nell Nico Noor Odie Olive Omar Opal Oscar Otto Pablo Pearl Pia Pip Priya Quinn
  Rafi Remy Rosa Rudy Ruth Sami Sid Sofia Suki Tam Tess Theo Tilly Toby Uma Vera Vic Walt Wren Yara
  Yusuf Zeke Zora
  """.replace("\n", " ")
  .split(' ')
  .list()
  .map(name => Text(name))
