test "it takes three grades to agree, and one to disagree" {
  expect agreed_grade([]) is none
  expect agreed_grade([:serious, :serious]) is none
  expect agreed_grade([:serious, :serious, :serious]) == some(:serious)
  expect agreed_grade([:serious, :serious, :serious, :minor]) is none
}
