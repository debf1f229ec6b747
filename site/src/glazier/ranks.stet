// How a sound window ranks, by its lead against the apprentice's.

pub table Rank | title: Str          | stars: Int {
  apprentice   | "Apprentice's work" | 1
  journeyman   | "Journeyman's work" | 2
  master       | "A masterpiece"     | 3
}

const masters_saving_percent = 2

// The most lead that earns this rank. Any sound window earns the lowest.
pub fn Rank.most_lead(self, par: Int) -> Int? {
  match self {
    :apprentice => none
    :journeyman => par - 1
    :master => par * (100 - masters_saving_percent) / 100
  }
}

pub fn rank_for(lead: Int, par: Int) -> Rank {
  // Less lead than the apprentice's earns two stars, and 2% less earns three.
  claim if par > 0 {
    result.stars == if lead * 50 <= par * 49 { 3 } else if lead < par { 2 } else { 1 }
  }

  Rank.all.last_where(rank => rank.most_lead(par) is some(most) and lead <= most) else :apprentice
}

expect [6001, 6000, 5999, 5881, 5880].map(lead => rank_for(lead, 6000).stars) == [1, 1, 2, 2, 3]
