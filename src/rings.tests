const titles: List<Text> = ["bakers", "singers", "tall people"]

fn drawn(size: (Int, Int), look_of: fn(Region) -> Look) -> Text {
  var frame = Frame.new(size)
  draw(edit frame, titles, look_of)
  frame.text()
}

fn outline_size(picture: Str) -> Int { picture.char_list().count(char => char is '⠁'..='⣿') }

test "a label stays inside its region, and clear of the outlines" (wider: u8, taller: u8) {
  check_labels(min_columns + Int(wider), min_rows + Int(taller))
}

test "it does so in the most cramped rings" {
  check_labels(each(min_columns..min_columns + 4), each(min_rows..=roomy_rows))
}

fn check_labels(columns: Size, rows: Size) {
  layout = Layout(columns, rows)
  for region in Region.all {
    center = layout.cell(label_center(region))
    for column in center.column - 1..=center.column + 1 {
      expect layout.region_at(Cell { ..center, column }) == region
    }
  }

  labeled = drawn((columns, rows), _ => Look { label: "Ada" })
  expect labeled.count("Ada") == 8
  expect outline_size(labeled) == outline_size(drawn((columns, rows), _ => Look {}))
}

test "each region is inside the rings that bear its groups' names" {
  picture = drawn((min_columns, roomy_rows), region => {
    groups = Group.all.filter(group => region.is_in(group))
    Look {
      fill: if region is :left_only { "░" } else { " " },
      label: groups.map(group => "{titles[Int(group)][..1]}").join(""),
    }
  })

  expect picture.trim_end() == """
         bakers          tall people
          ⣠⠴⠒⠊⠉⠉⠉⠉⠓⠲⠤⣀⠤⠖⠚⠉⠉⠉⠉⠑⠒⠦⣄
       ⢀⠴⠋░░░░░░░░░⡠⠊⠉⠑⢄         ⠙⠦⡀
      ⡰⠃░░░░░░░░░⢠⠞     ⠳⡄         ⠘⢆
     ⣰⠁░░░░░░░░░⢀⠏  bt   ⠹⡀         ⠈⣆
     ⡇░░░░░b░░░░⡼         ⢧    t     ⢸
    ⠰⡃░░░░░░░░░⣀⡧⠖⠚⠉⠉⠉⠉⠉⠓⠲⢼⣀         ⢘⠆
     ⡇░░░░░░░⡠⠞⠁⢣         ⡜⠈⠳⢄       ⢸
     ⠱⡀░░░░⢀⡜⠁  ⠘⡆  bst  ⢰⠃  ⠈⢣⡀    ⢀⠎
      ⠳⡄░░░⡞     ⠘⢆     ⡰⠃     ⢳   ⢠⠞
       ⠘⠢⡀⢸⠁ bs    ⠳⣄ ⣠⠞   st  ⠈⡇⢀⠔⠃
         ⠈⢹⠢⠤⣀⣀⣀⣀⣀⣠⠤⠒⠛⠒⠤⣄⣀⣀⣀⣀⣀⠤⠔⡏⠁
          ⠸⡀                   ⢀⠇
           ⢧                   ⡼
            ⠣⡀       s       ⢀⠜
             ⠙⢦⣀           ⣀⡴⠋
               ⠈⠓⠢⠤⣄⣀⣀⣀⣠⠤⠔⠚⠁
                  singers
    """
}
