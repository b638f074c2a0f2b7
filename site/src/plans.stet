// The shape of each chamber, and the leaks that it starts with.
import ./pace { Pace }
import ./stone { GridX }

// An outline may run on past the grid's edges.
pub type Coordinate = Int where -1_000 <= it <= 1_000

// A line through (x, y) corners, from left to right.
pub type Outline = List<(Coordinate, Coordinate)>

// A shelf is a slab of rock whose top follows an outline.
pub data Plan {
  roof: Outline,
  floor: Outline,
  shelves: List<Outline> = [],
  leaks: List<(GridX, Pace)> = [],
}

pub const great_hall = Plan {
  roof: [
    (0, 150), (9, 92), (22, 60), (34, 56), (114, 56), (126, 34), (140, 34), (206, 78), (224, 76),
    (236, 62), (286, 62), (298, 46), (376, 46), (388, 30), (400, 32), (446, 68), (494, 66),
    (512, 110),
  ],
  floor: [
    (0, 180), (14, 214), (44, 230), (100, 240), (150, 248), (176, 260), (200, 250), (262, 232),
    (296, 246), (312, 262), (340, 262), (356, 250), (400, 246), (470, 242), (498, 232), (512, 200),
  ],
  shelves: [[(458, 186), (486, 172), (540, 140)]],
  leaks: [
    (36, 2), (50, 1), (76, 7), (98, 1), (110, 4), (142, 6), (216, 5), (242, 1), (258, 6), (282, 2),
    (306, 1), (320, 3), (334, 1), (346, 2), (368, 5), (402, 5), (458, 1), (478, 7),
  ],
}

pub const terraces = Plan {
  roof: [
    (0, 90), (14, 44), (30, 34), (130, 36), (150, 26), (250, 84), (270, 80), (290, 52), (420, 52),
    (440, 60), (490, 60), (512, 130),
  ],
  floor: [
    (0, 200), (20, 232), (150, 244), (250, 250), (290, 262), (370, 262), (390, 250), (490, 238),
    (512, 190),
  ],
  shelves: [[(-40, 96), (40, 120), (92, 132)], [(70, 176), (120, 182), (178, 198)]],
  leaks: [
    (46, 8), (84, 2), (118, 7), (154, 7), (262, 4), (304, 1), (318, 2), (334, 1), (350, 3),
    (366, 1), (440, 9), (476, 4),
  ],
}

pub const bare = Plan {
  roof: [(0, 130), (12, 80), (34, 62), (478, 62), (500, 80), (512, 130)],
  floor: [
    (0, 190), (18, 228), (120, 238), (226, 246), (244, 262), (268, 262), (286, 246), (400, 238),
    (494, 228), (512, 190),
  ],
}
