import email { Email }

// There are few of these, so that generated lists often overlap.
pub type Somebody = Int where 0 <= it < 12

pub fn address(text: Str) -> Email { Email.read(text) else panic("that isn't an address") }

pub fn person(number: Int) -> Email { address("p{number}@firm.example") }

pub fn people(numbers: [Int]) -> Set<Email> { Set.of(numbers.map(person)) }
