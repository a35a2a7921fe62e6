package main

import (
	"fmt"
	"math/rand/v2"
	"os"
	"slices"
	"testing"
	"time"

	"joiner"
)

func TestASilentPipeHoldsNothingUp(t *testing.T) {
	t.Parallel()
	path := newLog(t, "")
	s, pipe := startCommand(t, os.Interrupt, "-follow", "-quiet=200ms", "/dev/stdin", path)
	write(t, pipe, "ERROR one\n")
	s.expect("/dev/stdin", 1, joiner.Quiet, "ERROR one\n")
	appendTo(t, path, "INFO two\n")
	s.expect(path, 2, joiner.Quiet, "INFO two\n")

	write(t, pipe, "half")
	time.Sleep(500 * time.Millisecond)
	s.interrupt()
	s.expect("/dev/stdin", 3, joiner.Closed, "half")
	s.expectEnd()
}

// While one pipe takes a step, each of the others has no writer yet, or a silent one, or has ended.
func TestEachPipeGoesAtItsOwnPace(t *testing.T) {
	type pipe struct {
		path, held string
		writer     *os.File
	}
	for seed := range uint64(8) {
		t.Run(fmt.Sprint("seed ", seed), func(t *testing.T) {
			t.Parallel()
			random := rand.New(rand.NewPCG(seed, 0))
			pipes := []pipe{{path: newNamedPipe(t)}, {path: newNamedPipe(t)}, {path: newNamedPipe(t)}}
			s := startFollowing(t, 10*time.Millisecond, pipes[0].path, pipes[1].path, pipes[2].path)

			for id := int64(0); len(pipes) > 0; {
				index := random.IntN(len(pipes))
				switch p := &pipes[index]; {
				case p.writer == nil:
					p.writer = openWriter(t, p.path)
				case random.IntN(3) > 0:
					half := []string{"", "INFO half "}[random.IntN(2)]
					write(t, p.writer, "ERROR failed\n"+half)
					id++
					s.expect(p.path, id, joiner.Quiet, p.held+"ERROR failed\n")
					p.held = half
				default:
					check(t, p.writer.Close())
					if p.held != "" {
						id++
						s.expect(p.path, id, joiner.Closed, p.held)
					}
					pipes = slices.Delete(pipes, index, index+1)
				}
			}
			s.expectEnd()
		})
	}
}

func TestAPipeIsReadToItsEnd(t *testing.T) {
	t.Parallel()
	for _, follow := range []string{"-follow=true", "-follow=false"} {
		s, pipe := startCommand(t, os.Interrupt, follow, "-quiet=1h", "/dev/stdin")
		write(t, pipe, "INFO one\nERROR two\n")
		s.expect("/dev/stdin", 1, joiner.NextEntry, "INFO one\n")
		time.Sleep(2 * pollInterval)
		write(t, pipe, "  half")
		check(t, pipe.Close())
		s.expect("/dev/stdin", 2, joiner.Closed, "ERROR two\n  half")
		s.expectEnd()

		s, pipe = startCommand(t, os.Interrupt, follow, "/dev/stdin")
		check(t, pipe.Close())
		s.expectEnd()
	}
}

func TestAFileIsStillFollowedAfterAPipeHasEnded(t *testing.T) {
	t.Parallel()
	pipePath, path := newNamedPipe(t), newLog(t, "")
	s := startFollowing(t, 10*time.Millisecond, pipePath, path)
	pipe := openWriter(t, pipePath)
	write(t, pipe, "half")
	check(t, pipe.Close())
	s.expect(pipePath, 1, joiner.Closed, "half")

	time.Sleep(2 * pollInterval)
	appendTo(t, path, "INFO two\n")
	s.expect(path, 2, joiner.Quiet, "INFO two\n")
}
