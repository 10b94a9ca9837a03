"""Looks for a shortening in a PD code that's too large for src/model.tests."""
import collections


def has_shortening(crossings):
    """A place is a crossing and one of its sides, and also the corner that follows that side."""
    places = collections.defaultdict(list)
    for at, crossing in enumerate(crossings):
        for side, label in enumerate(crossing):
            places[label].append((at, side))
    other_end = {a: b for pair in places.values() for a, b in [pair, pair[::-1]]}

    face_at, borders = {}, collections.defaultdict(list)
    for first in other_end:
        place = first
        while place not in face_at:
            face_at[place] = first
            borders[first].append(place)
            place = (other_end[place][0], (other_end[place][1] + 3) % 4)

    def can_lay(lifted, start, finish):
        costs, queue = {}, collections.deque([(face_at[start], 0)])
        while queue:
            face, cost = queue.popleft()
            if face in costs:
                continue
            costs[face] = cost
            for place in borders[face]:
                if crossings[place[0]][place[1]] in lifted:
                    queue.appendleft((face_at[other_end[place]], cost))
                elif cost + 1 < len(lifted) - 1:
                    queue.append((face_at[other_end[place]], cost + 1))
        return face_at[finish] in costs

    for start in other_end:
        lifted, place = {crossings[start[0]][start[1]]}, start
        while place[1] % 2 == start[1] % 2:
            place = other_end[place[0], (place[1] + 2) % 4]
            if place == start:
                return True  # The component is all over, or all under.
            lifted.add(crossings[place[0]][place[1]])
        if other_end[start][1] % 2 != start[1] % 2 and can_lay(lifted, start, place):
            return True
    return False
