// What every search of one analysis is given. It takes at most `max_steps` steps. It starts from
// the baseline, which saves work if that's a valid record, though any list will do.
pub data Effort { max_steps: Size, baseline: List<Int> = [] }
