// Counts that grow all night. One is full at 2^56, which takes hundreds of thousands of years even
// at a hundred a tick.

pub fn next(count: Size) -> Size {
  claim result == count + 1
  claim before overflow() { count == Size.largest() }

  Size.of(count + 1) else overflow()
}

pub fn overflow() -> never { panic("a counter is full") }
