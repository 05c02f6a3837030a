// The four files of the configuration folder.

pub table File | file_name: Str {
  shared       | "shared.txt"
  teams        | "teams.txt"
  people       | "people.txt"
  branches     | "branches.txt"
}

// One value for each of them, such as its contents or its stat.
pub data PerFile<T> { shared: T, teams: T, people: T, branches: T }

pub type Contents = PerFile<List<u8>>

pub fn per_file<T, E>(make: fn(File) -> T fails E) -> PerFile<T> fails E {
  PerFile {
    shared: make(:shared),
    teams: make(:teams),
    people: make(:people),
    branches: make(:branches),
  }
}

pub fn PerFile.get(self, file: File) -> read T {
  match file {
    :shared => @shared
    :teams => @teams
    :people => @people
    :branches => @branches
  }
}
