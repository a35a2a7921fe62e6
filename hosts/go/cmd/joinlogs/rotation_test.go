package main

import (
	"errors"
	"fmt"
	"math/rand/v2"
	"os"
	"path/filepath"
	"strings"
	"syscall"
	"testing"
	"time"

	"joiner"
)

func TestAnEmptiedFileIsReadFromItsStart(t *testing.T) {
	t.Parallel()
	path := newLog(t, "INFO one\nINFO two\n")
	s := startFollowing(t, 200*time.Millisecond, path)
	s.expect(path, 1, joiner.NextEntry, "INFO one\n")
	s.expect(path, 2, joiner.Quiet, "INFO two\n")

	check(t, os.Truncate(path, 0))
	time.Sleep(500 * time.Millisecond)
	appendTo(t, path, "ERROR lost entirely here\nINFO four\n")
	s.expect(path, 3, joiner.NextEntry, "ERROR lost entirely here\n")
	s.expect(path, 4, joiner.Quiet, "INFO four\n")
	s.interrupt()
	s.expectEnd()
}

func TestARenamedFileIsFollowedUntilAnotherTakesItsPlace(t *testing.T) {
	t.Parallel()
	path := newLog(t, "INFO one\n")
	s := startFollowing(t, 200*time.Millisecond, path)
	s.expect(path, 1, joiner.Quiet, "INFO one\n")

	check(t, os.Rename(path, path+".1"))
	appendTo(t, path+".1", "ERROR half")
	time.Sleep(500 * time.Millisecond)
	appendTo(t, path, "  indented\n")
	s.expect(path, 2, joiner.Closed, "ERROR half")
	s.expect(path, 3, joiner.Quiet, "  indented\n")
	s.interrupt()
	s.expectEnd()
}

// randomPart makes what a log is given between two rotations. Its first line would join the part
// before. It may take several reads, and may end inside a line.
func randomPart(random *rand.Rand, number int) string {
	lines := []string{"  detail", "Caused by: gone", "ERROR failed", "Error: lost", "more"}
	var part strings.Builder
	fmt.Fprintf(&part, "%s %d\n", lines[random.IntN(2)], number)
	for n := range random.IntN(1 << (2 * random.IntN(8))) {
		fmt.Fprintf(&part, "%s %d.%d\n", lines[random.IntN(len(lines))], number, n)
	}
	return part.String() + []string{"", "half"}[random.IntN(2)]
}

// expectPart checks that the next events, end to end, are just this text, and that none continues an
// event whose id is floor or less. It returns the last id, or floor if there's no text.
func (s session) expectPart(source, text string, floor int64) int64 {
	s.t.Helper()
	id := floor
	for text != "" {
		event := s.next()
		rest, found := strings.CutPrefix(text, event.Text)
		if !found || event.Source != source || event.ID <= id || (event.Continues != 0 && event.Continues <= floor) {
			s.t.Fatalf("got %#v, where %.80q was due", event, text)
		}
		text, id = rest, event.ID
	}
	return id
}

func TestRotationsLoseNothingAndMixNothing(t *testing.T) {
	// Each of these leaves the path naming another file, which has the text.
	replacements := []func(t *testing.T, path, text string){
		func(t *testing.T, path, text string) { check(t, os.Rename(newLog(t, text), path)) },
		func(t *testing.T, path, text string) {
			check(t, os.Rename(path, path+".1"))
			appendTo(t, path, text)
		},
		func(t *testing.T, path, text string) {
			check(t, os.Remove(path))
			check(t, os.Symlink(newLog(t, text), path))
		},
		func(t *testing.T, path, text string) {
			check(t, os.RemoveAll(filepath.Dir(path)))
			time.Sleep(2 * pollInterval)
			check(t, os.Mkdir(filepath.Dir(path), 0o700))
			appendTo(t, path, text)
		},
	}

	for seed := range uint64(8) {
		t.Run(fmt.Sprint("seed ", seed), func(t *testing.T) {
			t.Parallel()
			random := rand.New(rand.NewPCG(seed, 0))
			part, floor := randomPart(random, 0), int64(0)
			path := newLog(t, part)
			s := startFollowing(t, 10*time.Millisecond, path)

			for number := 1; number <= 10; number++ {
				finished := strings.LastIndex(part, "\n") + 1
				id := s.expectPart(path, part[:finished], floor)
				rest, next := part[finished:], randomPart(random, number)

				if len(next) < len(part) && random.IntN(3) > 0 {
					check(t, os.WriteFile(path, []byte(next), 0o600))
				} else {
					unread := randomPart(random, -number)
					appendTo(t, path, unread)
					rest += unread
					replacements[random.IntN(len(replacements))](t, path, next)
				}
				part, floor = next, max(id, s.expectPart(path, rest, floor))
			}

			appendTo(t, path, "\n")
			s.expectPart(path, part+"\n", floor)
			s.interrupt()
			s.expectEnd()
		})
	}
}

func TestFilesThatComeWhileAnOldOneIsBeingReadTakeTheirTurns(t *testing.T) {
	t.Parallel()
	chunk := "INFO " + strings.Repeat("x", 64<<10) + "\n"
	path := newLog(t, strings.Repeat(chunk, 16))
	s := startFollowing(t, 10*time.Millisecond, path)

	// The collector can only read on as fast as its events are taken.
	for _, text := range []string{"  second\n", "  third\n"} {
		s.expectPart(path, strings.Repeat(chunk, 5), 0)
		check(t, os.Rename(newLog(t, text), path))
	}
	s.expectPart(path, strings.Repeat(chunk, 6), 0)
	s.expect(path, 17, joiner.Closed, "  second\n")
	s.expect(path, 18, joiner.Quiet, "  third\n")
}

func TestAReplacementThatCannotBeReadIsReported(t *testing.T) {
	t.Parallel()
	for target, want := range map[string]error{".": syscall.EISDIR, "log": syscall.ELOOP} {
		path := newLog(t, "INFO one\n")
		s := startFollowing(t, 10*time.Millisecond, path)
		s.expect(path, 1, joiner.Quiet, "INFO one\n")

		appendTo(t, path, "half")
		check(t, os.Remove(path))
		check(t, os.Symlink(target, path))
		s.expect(path, 2, joiner.Closed, "half")
		if err := s.end(); !errors.Is(err, want) {
			t.Errorf("a link to %s ended the run with %v", target, err)
		}
	}
}
