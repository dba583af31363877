// Who is at the carcass, for tests in which one youngster tries to feed.
import ./feast { Company }

pub const alone = Company { guards: 0, youngsters: 1 }
pub const alone_with_the_pair = Company { guards: 2, youngsters: 1 }
