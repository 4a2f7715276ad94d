import ./fixtures { cards }

test "each different hint for a word is listed once" {
  expect collect(cards([
    "bank,은행,listening,1,2027-03-02,돈",
    "bank,은행,reading,1,2027-03-02,",
    "bank,둑,reading,0,,돈",
    "Bank,은행,recall,1,2027-03-02,돈",
    "bank,은행,recall,1,2027-03-02,돈",
    "bank,은행,recall,1,2027-03-02,not the river",
  ]))
    == [
      LostHint { word: Word("bank", "은행"), hint: "돈", skills: [:listening, :recall] },
      LostHint { word: Word("bank", "둑"), hint: "돈", skills: [:reading] },
      LostHint { word: Word("bank", "은행"), hint: "not the river", skills: [:recall] },
    ]
}
