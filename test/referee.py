#!/usr/bin/env python3
"""Referees whole contests of the built program, $PROGRAM, from what it prints.

It shares no code with the game. It keeps its own slope and scores by the rules in README.md, and
checks every printed chance, roll, time and total, and every choice of a computer rider.
"""
import collections
import functools
import itertools
import math
import os
import random
import re
import subprocess
from fractions import Fraction

GRIP = {"rim": 3, "face": 2, "chute": 1}
ROUGHNESS = {"ash": 0, "cinders": 1, "rubble": 2, "boulders": 3, "vent": 4}
GROUND_DIE = ["ash", "ash", "cinders", "rubble", "boulders", "vent"]
MOVES = list(itertools.product(GRIP, ["brake", "gather"]))
FACES = range(1, 7)
PLACES = ["1st", "2nd", "3rd", "4th"]
PRIZES = [30, 12, 6, 2]
BIDS = {"Vesna": range(2, 7), "Bruno": range(3, 9), "Tephra": range(0, 6)}
GLORY = {"Vesna": 5, "Bruno": 30, "Tephra": 0}
TIMES = range(6 * 27 + 1)  # No stretch takes more than 27 seconds.

# Working out a rival's best play is slow, so it's only done in the first contests, and in the last
# heat of some more.
CONTESTS, CONTESTS_WITH_BEST_PLAY, LAST_HEATS_WITH_BEST_PLAY = 300, 20, 80

# Fewer than one contest in a hundred is settled by heats won, so these are played as well.
SEEDS_SETTLED_BY_WINS = [531, 582, 722, 913]

# Scores compare by points, and then by wins.
Score = collections.namedtuple("Score", "points wins")

# A run as it starts. `posted` has the finishing times so far, and `best` is the least of them or None.
# Only the last heat has a `race`.
Turn = collections.namedtuple("Turn", "rider slot slope posted best race")

# Where a rider is at the top of a stretch.
Sled = collections.namedtuple("Sled", "at speed clock")

# `odds` has the crash odds that were printed for each move.
Leg = collections.namedtuple("Leg", "text move odds ground danger pair result")

tally = collections.Counter()
free_bids = collections.defaultdict(set)
pairs_thrown = []
rolls_on_new_ground = {"player": collections.Counter(), "rivals": collections.Counter()}


def outcome(danger, total):
    if total < danger:
        return "crash"
    return "wobble" if total <= danger + 1 and total != 12 else "clean"


@functools.cache
def count_outcomes(difficulty, known_ground):
    return collections.Counter(
        outcome(difficulty + ROUGHNESS[known_ground or ground], a + b)
        for ground in GROUND_DIE for a in FACES for b in FACES
    )


def with_prize(score, prize):
    return Score(score.points + prize, score.wins + (prize == 30))


def words(text):
    """Returns the text's lines without their padding, between newlines, for `in` to find whole lines."""
    return "\n" + "".join(" ".join(line.split()) + "\n" for line in text.splitlines())


class Slope:
    def __init__(self, heat):
        rows = re.findall(r"^\d  (.+?) +(\d+)m \? +(\d+)m \? +(\d+)m \?$", heat, re.M)[:6]
        self.site = [row[0].removesuffix(" (bend)") for row in rows]
        self.bend = ["(bend)" in row[0] for row in rows]
        self.length = [dict(zip(GRIP, map(int, row[1:]))) for row in rows]
        self.ground = {}
        self.ruts = collections.Counter()

    def is_unseen(self, at, line):
        return (at, line) not in self.ground

    def cut(self, at, line, ground):
        self.ground[at, line] = ground
        self.ruts[at, line] = min(self.ruts[at, line] + 1, 3)

    def track(self, at, line):
        return f"{self.ground.get((at, line), '?')} {'|' * self.ruts[at, line]}"

    def map(self):
        return words("Stretch Rim Face Chute\n" + "\n".join(
            f"{at + 1} {site} {'(bend)' * self.bend[at]} "
            + " ".join(f"{self.length[at][l]}m {self.track(at, l)}" for l in GRIP)
            for at, site in enumerate(self.site)
        ))

    def attempt(self, at, speed, line, pace):
        """Returns the new speed, the clean time, and the danger apart from the ground."""
        speed = max(speed - 1, 1) if pace == "brake" else min(speed + 1, 5)
        ruts = self.ruts[at, line]
        seconds = -(-self.length[at][line] // (6 + 2 * speed)) - ruts
        return speed, seconds, speed + ruts + self.bend[at] - GRIP[line]

    def odds(self, at, speed, line, pace):
        """Returns how many of the 216 rolls end each way."""
        return count_outcomes(self.attempt(at, speed, line, pace)[2], self.ground.get((at, line)))

    def sound_moves(self, at, speed):
        """Returns the moves that no other outclasses."""
        offers = {}
        for move in MOVES:
            new_speed, seconds, _ = self.attempt(at, speed, *move)
            odds = self.odds(at, speed, *move)
            offers[move] = at == 5 or new_speed, (seconds, odds["crash"], -odds["clean"])
        return [
            move for move, (leaves, flaws) in offers.items()
            if not any(
                other_leaves == leaves and others != flaws and all(a <= b for a, b in zip(others, flaws))
                for other_leaves, others in offers.values()
            )
        ]

    def earliest(self, at, speed):
        """Returns the least time to the finish after each move, by trying all that could follow."""
        @functools.cache
        def after(at, speed, move):
            speed, seconds, _ = self.attempt(at, speed, *move)
            return seconds + (min(after(at + 1, speed, then) for then in MOVES) if at < 5 else 0)

        return {move: after(at, speed, move) for move in MOVES}

    def ways(self):
        """Returns how many rolls finish within each time, for each stretch, speed and first move."""
        ways, below = {}, {speed: [1] * len(TIMES) for speed in range(1, 6)}
        for at in reversed(range(6)):
            for speed in below:
                ways[at, speed] = {}
                for move in MOVES:
                    new_speed, seconds, _ = self.attempt(at, speed, *move)
                    odds = self.odds(at, speed, *move)
                    clean = [0] * seconds + below[new_speed]
                    ways[at, speed][move] = [
                        odds["clean"] * if_clean + odds["wobble"] * if_wobble
                        for if_clean, if_wobble, _ in zip(clean, [0, 0] + clean, TIMES)
                    ]
            below = {speed: list(map(max, *ways[at, speed].values())) for speed in below}
        return ways


class Race:
    """The last heat as a rider starts. `scores` and `posted` are in starting order, and a crash is None."""

    def __init__(self, scores, posted, earliest):
        self.scores, self.posted, self.slot = scores, posted, len(posted)
        self.verdicts = functools.cache(self.verdicts)

        # From the worst result to the best.
        results = [None, *reversed(TIMES[earliest:])]
        phrases = {None: "even with a crash", TIMES[-1]: "with any finish"}
        worst = {}
        for kind, holds in ("sure", all), ("alive", any):
            for result in results:
                if holds(self.verdicts(result)):
                    worst.setdefault(phrases.get(result, f"with {result}s or less"), kind)
                    break
        self.line = f"Title: {', '.join(f'{kind} {half}' for half, kind in worst.items()) or 'out of reach'}."

    def is_won(self, result, later):
        times = [*self.posted, result, *later]
        final = list(self.scores)
        for (_, slot), prize in zip(sorted((t, s) for s, t in enumerate(times) if t is not None), PRIZES):
            final[slot] = with_prize(final[slot], prize)
        return final[self.slot] == max(final)

    def verdicts(self, result):
        """Returns the set of answers to whether this result wins, over all that the rest could do."""
        known = [time for time in [*self.posted, result] if time is not None] or [50]
        if known == [result] != [50]:
            return self.verdicts(50)  # A lone time is like any other, and this saves most of the work.
        near = {None} | {time + step for time in known for step in range(-3, 4)}
        return {self.is_won(result, later) for later in itertools.product(near, repeat=3 - self.slot)}

    def estimate(self, guesses):
        """Returns a function from a result to the rider's own idea of their chance, in thousandths."""
        marks, known = [time for time in self.posted + guesses if time is not None], {}

        def chance(result):
            verdicts = self.verdicts(result)
            if len(verdicts) == 1:
                return 1000 * (True in verdicts)
            key = result and tuple((result > mark) - (result < mark) for mark in marks)
            if key not in known:
                wins = [self.is_won(result, later) for later in itertools.product(guesses, repeat=3 - self.slot)]
                known[key] = min(max(1000 * sum(wins) // len(wins), 1), 999)
            return known[key]

        return functools.cache(chance)


def title_chances(slope, title_chance, best, at, speed, clock):
    """Returns the chance of the title after each move that's allowed, over a common denominator."""
    earliest, sound_moves = functools.cache(slope.earliest), functools.cache(slope.sound_moves)

    @functools.cache
    def by_move(at, speed, clock):
        winning = [move for move, rest in earliest(at, speed).items() if best and clock + rest < best]
        chances = {}
        for move in set(winning or MOVES) & set(sound_moves(at, speed)):
            new_speed, seconds, _ = slope.attempt(at, speed, *move)
            odds = slope.odds(at, speed, *move)
            chances[move] = (
                odds["clean"] * onward(at + 1, new_speed, clock + seconds)
                + odds["wobble"] * onward(at + 1, new_speed, clock + seconds + 2)
                + odds["crash"] * title_chance(None) * 216 ** (5 - at)
            )
        return chances

    def onward(at, speed, clock):
        return title_chance(clock) if at == 6 else max(by_move(at, speed, clock).values())

    return by_move(at, speed, clock)


class BestPlay:
    """What a rival should do next, from nothing but what had been printed before the choice."""

    def __init__(self, turn, sled):
        self.turn, self.sled, self.ways = turn, sled, turn.slope.ways()
        self.reward = functools.cache(self.reward)
        self.possible = [t for t in TIMES[sled.clock:] if self.chance(sled.at, sled.speed, t - sled.clock) > 0]
        self.aims = [t for t in self.possible if all(t < other for other in turn.posted)] or self.possible
        self.title_chance = turn.race and turn.race.estimate(self.guesses())

    def chance(self, at, speed, seconds):
        return max(after[seconds] for after in self.ways[at, speed].values()) / 216 ** (6 - at)

    def guesses(self):
        """Returns the ten results that a rider to come is supposed to be equally likely to get."""
        times = [next((t for t in TIMES if self.chance(0, 2, t) >= tenths / 10), None) for tenths in range(1, 10)]
        return [None, *times]

    def ways_to_make(self, move, time):
        return self.ways[self.sled.at, self.sled.speed][move][time - self.sled.clock]

    def reward(self, time):
        ahead, followers = sum(other <= time for other in self.turn.posted), 3 - self.turn.slot
        prizes = [PRIZES[0] + GLORY[self.turn.rider], *PRIZES[1:]][ahead:]
        threat = self.chance(0, 2, time - 1)
        return sum(
            math.comb(followers, faster) * threat**faster * (1 - threat) ** (followers - faster) * prize
            for faster, prize in enumerate(prizes[: followers + 1])
        )

    def value(self, move, time):
        return self.ways_to_make(move, time) * self.reward(time)

    def aim_value(self, move):
        return max(self.value(move, time) for time in self.aims)

    def overall_value(self, move):
        return sum(
            (self.ways_to_make(move, time) - self.ways_to_make(move, time - 1)) * self.reward(time)
            for time in TIMES[self.sled.clock + 1:]
        )

    def moves(self):
        """Returns the best moves: for the title in the last heat, then for an aim, and then overall."""
        if self.turn.race:
            chances = title_chances(self.turn.slope, self.title_chance, self.turn.best, *self.sled)
            moves = [move for move in chances if chances[move] == max(chances.values())]
        else:
            moves = self.turn.slope.sound_moves(self.sled.at, self.sled.speed)
        return best_of(best_of(moves, self.aim_value), self.overall_value)

    def title_aim(self, move):
        """Returns the aim that does most for the title after this move, or None if none does anything."""
        if not self.turn.race:
            return None
        gains = {
            time: self.ways_to_make(move, time) * (self.title_chance(time) - self.title_chance(None))
            for time in self.possible
        }
        if not any(gains.values()):
            return None
        time = max(gains, key=lambda time: (gains[time], time))
        return "any" if time == TIMES[-1] else time

    def usual_aims(self, move):
        """Returns the aims that are most worth their risk after this move, if the title doesn't decide."""
        return best_of(self.aims, lambda time: self.value(move, time))


def best_of(options, value):
    """Returns the options that have the greatest value, allowing for rounding."""
    values = {option: value(option) for option in options}
    return [option for option in options if math.isclose(values[option], max(values.values()))]


def check_title_line(text, time, is_champion):
    """Checks the very words of a run's title line and marks against how the contest came out."""
    line = text.splitlines()[1]
    met = [
        kind for kind, limit, need in re.findall(r"(sure|alive) (?:with (\d+)s|(with any|even))", line)
        if need == "even" or (time is not None and (need or time <= int(limit)))
    ]
    assert is_champion or "sure" not in met
    assert met or not is_champion
    tally[re.sub(r"\d+", "N", line)] += 1
    for leg in player_legs(text):
        if re.search(" ".join(leg.move) + " .* no title", leg.text):
            assert not is_champion
            tally["moves taken that were marked no title"] += 1


def rival_legs(text):
    pattern = r"^(.* (?:\d+s|any) +(\w+) (\w+) +(?:\? )?(\w+) +(\d+/\d+) +(-?\d+) +(\d)\+(\d) *(\w*))$"
    for row, line, pace, ground, odds, danger, a, b, result in re.findall(pattern, text, re.M):
        move, pair = (line, pace), (int(a), int(b))
        yield Leg(row, move, {move: odds}, ground, int(danger), pair, result.lower() or "clean")


def player_legs(text):
    for leg in re.split(r"^(?=Stretch \d:)", text, flags=re.M)[1:]:
        menu = re.findall(r"^\d  (\w+) (\w+) .* (\d+/\d+) ", leg, re.M)
        odds = {(line, pace): shown for line, pace, shown in menu}
        assert len(odds) == 6
        move = re.search(r"You take the (\w+) and (\w+)", leg).groups()
        die = re.search(r"The ground die is (\d)", leg)
        ground = GROUND_DIE[int(die[1]) - 1] if die else re.search(" ".join(move) + r" +(\w+)", leg)[1]
        danger, a, b, result = re.search(r"danger (-?\d+) you roll (\d)\+(\d): (?:a )?(\w+)", leg).groups()
        yield Leg(leg, move, odds, ground, int(danger), (int(a), int(b)), result.lower())


def check_map_requests(slope, text):
    for answer in text.split("> map\n")[1:]:
        assert words(answer).startswith(slope.map())
        tally["maps asked for"] += 1


def riders_above(rider, scores):
    return sum(other > scores[rider] for other in scores.values())


def standings(scores):
    ranks = {rider: riders_above(rider, scores) for rider in scores}
    return words("Standings Points Wins\n" + "\n".join(
        f"{PLACES[ranks[rider]]} {rider} {scores[rider].points} {scores[rider].wins}"
        for rider in sorted(scores, key=ranks.get)
    ))


def check_standings_requests(scores, text):
    for answer in text.split("> standings\n")[1:]:
        assert words(answer).startswith(standings(scores))
        tally["standings asked for"] += 1


def menu(turn, sled):
    slope, best, race = turn.slope, turn.best, turn.race
    at, speed, clock = sled
    deadline = race and re.search(r"(\d+)s or less\.$", race.line)
    target = f"{best}s to beat" if best else "no time to beat yet"
    rows = [
        f"Stretch {at + 1}: {slope.site[at]}{', a bend' * slope.bend[at]}."
        f" Speed {speed}, clock {clock}s, {target}.",
        "Move Ground Speed Time Crash Wobble At best",
    ]
    for number, ((line, pace), rest) in enumerate(slope.earliest(at, speed).items(), 1):
        new_speed, seconds, _ = slope.attempt(at, speed, line, pace)
        odds = slope.odds(at, speed, line, pace)
        crash = f"{odds['crash'] // 6}/36" if (at, line) in slope.ground else f"{odds['crash']}/216"
        mark = "too slow" if best and clock + rest >= best else ""
        if deadline and clock + rest > int(deadline[1]):
            mark = "no title"
        rows.append(
            f"{number} {line} {pace} {slope.track(at, line)} {new_speed} {seconds}s {crash}"
            f" {odds['crash'] / 216:.1%} {odds['wobble'] / 216:.1%}"
            f" {clock + rest}s {mark}"
        )
    return words("\n".join(rows))


def verdict(time, best):
    if best is None:
        return "the first time on the board."
    if time == best:
        return "but a tie isn't enough."
    return f"into the lead by {best - time}s!" if time < best else f"{time - best}s off the lead."


def stretch_time(slope, sled, leg):
    _, seconds, _ = slope.attempt(sled.at, sled.speed, *leg.move)
    return seconds + (2 if leg.result == "wobble" else 0)


def check_player_leg(turn, sled, leg):
    """Checks the menu, that the move is the one that was typed, and how the stretch is told."""
    assert words(leg.text).startswith(menu(turn, sled))
    check_map_requests(turn.slope, leg.text)
    assert leg.move == MOVES[int(re.search(r"^> (\d)\nYou take", leg.text, re.M)[1]) - 1]
    assert ("The ground die is" in leg.text) == turn.slope.is_unseen(sled.at, leg.move[0])
    if leg.result != "crash":
        assert f" {stretch_time(turn.slope, sled, leg)}s.\n" in leg.text.split("Against danger")[1]


def check_rival_leg(turn, sled, leg):
    """Checks a rival's row, and that its move is one that the rules allow."""
    assert leg.text.startswith(turn.slope.site[sled.at])
    assert ("?" in leg.text) == turn.slope.is_unseen(sled.at, leg.move[0])

    sound = turn.slope.sound_moves(sled.at, sled.speed)
    assert leg.move in sound
    tally["choices where some moves were outclassed"] += len(sound) < 6

    finishes = {move: sled.clock + rest for move, rest in turn.slope.earliest(sled.at, sled.speed).items()}
    if turn.best is not None:
        winning = [move for move, time in finishes.items() if time < turn.best]
        assert leg.move in winning or not winning
        tally["choices where only some moves could win"] += 0 < len(winning) < 6
    if turn.race:
        hopeful = [move for move, time in finishes.items() if any(turn.race.verdicts(time))]
        assert leg.move in hopeful or not hopeful
        tally["choices where only some moves kept a title hope"] += 0 < len(hopeful) < 6


def check_best_play(turn, sled, leg):
    """Checks that a rival's move and aim are the best by its own rule."""
    play = BestPlay(turn, sled)
    assert leg.move in play.moves()

    shown = re.search(r" (?:(\d+)s|any) ", leg.text)[1]
    aim, title_aim = int(shown) if shown else "any", play.title_aim(leg.move)
    if title_aim is None:
        assert aim in play.usual_aims(leg.move)
    else:
        assert aim == title_aim
        tally["choices for the title by the last rider" if turn.slot == 3 else "choices for the title by others"] += 1
    tally["choices checked for best play"] += 1


def check_roll(turn, sled, leg):
    """Checks the printed odds, and that the ground, the danger and the result follow the rules."""
    for offered, shown in leg.odds.items():
        assert Fraction(shown) == Fraction(turn.slope.odds(sled.at, sled.speed, *offered)["crash"], 216)

    _, _, difficulty = turn.slope.attempt(sled.at, sled.speed, *leg.move)
    assert turn.slope.ground.get((sled.at, leg.move[0]), leg.ground) == leg.ground
    assert leg.danger == difficulty + ROUGHNESS[leg.ground]
    assert leg.result == outcome(leg.danger, sum(leg.pair))


def record_roll(thrower, is_new_ground, leg):
    """Keeps what the tests of the dice need, once all the contests have been played."""
    chance = float(Fraction(leg.odds[leg.move]))
    tally["expected crashes"] += chance
    tally["variance"] += chance * (1 - chance)
    tally["crashes"] += leg.result == "crash"
    pairs_thrown.append(leg.pair)
    if is_new_ground:
        rolls_on_new_ground[thrower][leg.ground, leg.pair] += 1


def check_run(turn, text, checks_best_play):
    """Returns the run's finishing time, or None for a crash, and how the results should put it."""
    if turn.rider == "You":
        thrower, legs, checks = "player", list(player_legs(text)), [check_player_leg, check_roll]
    else:
        thrower, legs, checks = "rivals", list(rival_legs(text)), [check_rival_leg, check_roll]
        if checks_best_play:
            checks.append(check_best_play)

    slope, speed, splits = turn.slope, 2, []
    for at, leg in enumerate(legs):
        sled, line = Sled(at, speed, sum(splits)), leg.move[0]
        for check in checks:
            check(turn, sled, leg)
        record_roll(thrower, slope.is_unseen(at, line), leg)

        speed, _, _ = slope.attempt(at, speed, *leg.move)
        splits.append(stretch_time(slope, sled, leg))
        slope.cut(at, line, leg.ground)
        if leg.result == "crash":
            summary = f"crashed at {slope.site[at]}"
            assert at == len(legs) - 1 and f"\n{turn.rider}: {summary}.\n" in text
            return None, summary

    assert len(splits) == 6
    summary = f"{' + '.join(map(str, splits))} = {sum(splits)}s"
    assert f"\n{turn.rider}: {summary}, {verdict(sum(splits), turn.best)}\n" in text
    return sum(splits), summary


def check_rival_bid(rider, bid, scores, heats_left):
    points, wins = scores[rider]
    others = [score for other, score in scores.items() if other != rider]
    gap = max(other.points for other in others) - points
    if -gap >= 30 * heats_left:
        assert bid == 0
        tally["bids by a rider who can't be passed on points"] += 1
    elif heats_left == 1 and gap > 30:
        assert bid == 0
        tally["bids by a distant rider"] += 1
    elif heats_left == 1 and 1 <= gap <= 30:
        leaders = [other for other in others if other.points == points + gap]
        loses_tie = any(wins + 1 < leader.wins for leader in leaders)
        limit = max(29 - gap, 0) if loses_tie else 30 - gap
        assert bid in [min(usual + 4, limit, points) for usual in BIDS[rider]]
        tally["bids held down by the tie-break"] += loses_tie and bid == 29 - gap
        tally["bids to catch the leader"] += 1
    else:
        assert bid in [min(usual, points) for usual in BIDS[rider]]
        if points > max(BIDS[rider]):
            free_bids[rider].add(bid)


def check_heat(heat, scores, heats_left, checks_best_play):
    auction, *runs = heat.split("\n--- ")
    check_standings_requests(scores, auction)
    bids = re.findall(r"^\d\w\w +(\w+) +(\d+) +(\d+)$", auction.split("Points left")[1], re.M)
    assert sorted(rider for rider, _, _ in bids) == sorted(scores)
    priority = [(int(bid), -scores[rider].points) for rider, bid, _ in bids]
    assert priority == sorted(priority)
    scores_before = dict(scores)
    for rider, bid, left in bids:
        assert int(bid) <= scores[rider].points
        if rider in BIDS:
            check_rival_bid(rider, int(bid), scores_before, heats_left)
        scores[rider] = scores[rider]._replace(points=scores[rider].points - int(bid))
        assert scores[rider].points == int(left)

    slope, times, summaries = Slope(heat), {}, {}
    assert slope.map() in words(auction.split("Your bid?")[0])
    check_map_requests(slope, auction)
    assert ("You", re.search(r"^> (\d)\n\nStarts", auction, re.M)[1]) in [row[:2] for row in bids]

    for slot, ((rider, _, _), text) in enumerate(zip(bids, runs, strict=True)):
        best = min(times.values(), default=None)
        assert text.startswith(f"{rider}: {PLACES[slot]} down")
        assert (f" {best}s to beat" if best else "no time to beat") in text.splitlines()[0]
        race = None
        if heats_left == 1:
            posted = [times.get(other) for other, _, _ in bids[:slot]]
            race = Race([scores[other] for other, _, _ in bids], posted, min(slope.earliest(0, 2).values()))
            assert text.splitlines()[1] == race.line
        assert text.count("Title:") == (race is not None)
        check_standings_requests(scores, text)
        if rider == "You" and slot > 0:
            assert slope.map() in words(text.split("Stretch 1:")[0])
            tally["later starts by the player"] += 1
        turn = Turn(rider, slot, slope, list(times.values()), best, race)
        time, summaries[rider] = check_run(turn, text, checks_best_play)
        if time:
            times[rider] = time

    results = ["Rider Run Points"]
    for rider, place, prize in zip(sorted(times, key=times.get), PLACES, PRIZES):
        scores[rider] = with_prize(scores[rider], prize)
        results.append(f"{place} {rider} {summaries[rider]} +{prize}")
    results += [f"out {rider} {summary} +0" for rider, summary in summaries.items() if rider not in times]
    assert words("\n".join(results)) + standings(scores) in words(runs[-1])

    if heats_left == 1:
        for (rider, _, _), text in zip(bids, runs):
            check_title_line(text, times.get(rider), riders_above(rider, scores) == 0)


def last_line(scores):
    champions = [rider for rider in scores if riders_above(rider, scores) == 0]
    if len(champions) > 1:
        return f"{', '.join(champions[:-1])} and {champions[-1]} share the title."
    points = [score.points for score in scores.values()]
    why = ", on heats won" * (points.count(max(points)) > 1)
    if champions == ["You"]:
        return f"You are the champion of the Cinders{why}!"
    return f"{champions[0]} is the champion of the Cinders{why}."


def check_contest(seed):
    # A digit from 1 to 6 is both a move and a bid. Whatever doesn't fit the prompt is asked again.
    typed = random.Random(seed).choices([*"01112334556", "map"], k=2000)
    typed = "\n".join(typed).replace("map", "map\nstandings").split()
    output = subprocess.run(
        [os.environ["PROGRAM"], "--seed", str(seed)],
        input="\n".join(typed), text=True, capture_output=True, check=True,
    ).stdout
    assert output.endswith("\n") and max(map(len, output.splitlines())) <= 80

    # Each prompt takes one line, so put it in after the prompt, as a terminal would.
    lines = iter(typed)
    output = re.sub(r"^Your \w+\? .*", lambda prompt: f"{prompt[0]}\n> {next(lines)}", output, flags=re.M)

    scores = dict.fromkeys(["You", "Vesna", "Bruno", "Tephra"], Score(points=15, wins=0))
    heats = output.split("=== Heat")[1:]
    assert len(heats) == 4
    for played, heat in enumerate(heats):
        heats_left = len(heats) - played
        checked = LAST_HEATS_WITH_BEST_PLAY if heats_left == 1 else CONTESTS_WITH_BEST_PLAY
        is_close_finish = heats_left == 1 and seed in SEEDS_SETTLED_BY_WINS
        check_heat(heat, scores, heats_left, seed < checked or is_close_finish)
    assert output.splitlines()[-1] == last_line(scores)
    tally["titles on heats won"] += "on heats won" in last_line(scores)


for seed in [*range(CONTESTS), *SEEDS_SETTLED_BY_WINS]:
    try:
        check_contest(seed)
    except Exception:
        print(f"The contest with seed {seed} broke a rule.")
        raise

print(dict(tally))
assert tally["choices where only some moves could win"] > 1000
assert tally["choices checked for best play"] > 1000
assert tally["choices where some moves were outclassed"] > 1000
assert tally["later starts by the player"] > 300 and tally["maps asked for"] > 300
assert tally["standings asked for"] > 300 and tally["titles on heats won"] > 2
assert tally["bids by a rider who can't be passed on points"] > 20
assert tally["bids to catch the leader"] > 100
assert tally["bids by a distant rider"] > 100 and tally["bids held down by the tie-break"] > 5
assert tally["moves taken that were marked no title"] > 50
assert tally["choices where only some moves kept a title hope"] > 100
assert tally["choices for the title by the last rider"] > 100 and tally["choices for the title by others"] > 100

# A computer rider with points to spare uses the whole of their range.
assert free_bids == {rider: set(bids) for rider, bids in BIDS.items()}

# The dice are fair: sleds crash as often as the printed odds say, within four standard deviations.
assert abs(tally["crashes"] - tally["expected crashes"]) < 4 * tally["variance"] ** 0.5

# That total can be right with dice that depend on each other. So on new ground, each ground has to
# meet each pair as often as three fair dice would have it, by a chi-squared test. It has 179 degrees
# of freedom, and so a mean of 179 and a standard deviation of 19.
for riders, rolls in rolls_on_new_ground.items():
    assert rolls.total() > 2000
    chi_squared = 0
    for ground, pair in itertools.product(ROUGHNESS, itertools.product(FACES, FACES)):
        expected = rolls.total() * GROUND_DIE.count(ground) / 216
        chi_squared += (rolls[ground, pair] - expected) ** 2 / expected
    assert chi_squared < 179 + 4 * 19, f"The dice of the {riders} are loaded: {chi_squared}"

# A throw says nothing of the next one, or of the one that the next rider gets on that stretch.
for gap in range(1, 7):
    repeats = [a == b for a, b in zip(pairs_thrown, pairs_thrown[gap:])]
    assert abs(sum(repeats) - len(repeats) / 36) < 4 * (len(repeats) * 35 / 36**2) ** 0.5
