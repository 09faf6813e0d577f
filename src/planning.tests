import ./remedies { Obstacle }
import ./trials { House }

const house_style = """
  [replaced]
  avoid: per. Each
  avoid: per each
  prefer: for a
  safe: yes

  [removed]
  avoid: of course
  remove: yes
  safe: yes

  [longer]
  avoid: each and every one
  """

// In each letter, both this reason and the next in the table stand in the first phrase's way.
// Only a replacement has an article after it, so that's tried against the markup.
table letter_for(obstacle: Obstacle) -> Str {
  :excused       => "<!-- style-off replaced -->per each<!-- style-on replaced --> day</q>"
  :broken_letter => "per each and every one</q>"
  :overlapped    => "> Law\n<!-- a -->per each and every one"
  :may_be_law    => "> Law\n<!-- a -->“per each day”"
  :enclosed      => "“pay-per each day”"
  :joined        => "pay-per. Each day"
  :sentence_end  => "“an” per. Each day"
  :article       => "“an” per each item"
  :article_after => "per <!-- a -->each item"
  :fragment      => "Of <!-- a -->course eVisas count"
  :markup        => "per <!-- a -->each day"
}

test "of two reasons, the one that's higher in the table is given" {
  obstacle = each(Obstacle.all)
  letter = markup.read(letter_for(obstacle))
  survey = House { rules: house_style }.checker().survey(letter)
  expect plan(letter, survey, :all)[0] == :blocked(obstacle)
}
