// The terms that show that the search's indexes are in range.

part of meetings

// Whether each entry's item has a list of mentions, and each mention is of an entry.
pub spec fn are_indexed(rankings: [Ranking<Size>], mentions: [List<EntryIndex>]) -> Bool {
  (every ranking in rankings {
    every entry in ranking.entries { entry.item < mentions.size }
  })
    and every own in mentions {
      every mention in own {
        mention.ranking < rankings.size and mention.entry < rankings[mention.ranking].entries.size
      }
    }
}

spec fn Visit.is_within(self, ranking_count: Int, item_count: Int) -> Bool {
  (every mention in @mentions_left { mention.ranking < ranking_count })
    and (every winner in @winners { winner < item_count })
    and every winner in @met { winner < item_count }
}
