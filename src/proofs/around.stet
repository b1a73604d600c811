part of around

proof fn joining_keeps_cover(request: Request, below: Int, groups: [List<Case>], at: Int) {
  require 0 <= at < groups.size, request.is_covered(below, groups[at])
  claim request.is_covered(below, groups.flat_map(group => group))
  decreases groups.size

  if at < groups.size - 1 {
    joining_keeps_cover(request, below, groups[..groups.size - 1], at)
  }
}
