package main

import (
	"cmp"
	"context"
	"errors"
	"io"
	"os"
	"slices"
	"syscall"
	"time"

	"joiner"
)

// followInputs polls each input in turn, until none is left to follow or ctx is done.
func (c collector) followInputs(ctx context.Context, inputs []*input) error {
	buffer := make([]byte, chunkSize)
	clock := newPollClock(cmp.Or(c.options.QuietPeriod, joiner.DefaultQuietPeriod))
	for ctx.Err() == nil && len(inputs) > 0 {
		now := clock.advance()
		caughtUp := true
		for _, in := range inputs {
			found, chunk, err := in.poll(buffer)
			if err == nil {
				err = c.pass(in, found, chunk, now)
			}
			if err != nil {
				return err
			}
			caughtUp = caughtUp && found == nothingNew
		}
		inputs = slices.DeleteFunc(inputs, (*input).hasEnded)
		if err := c.print(c.joiner.Tick(now)); err != nil {
			return err
		}

		if caughtUp {
			if err := awaitNextPoll(inputs...); err != nil {
				return err
			}
		}
	}
	return nil
}

// pass tells the joiner what a poll found.
func (c collector) pass(in *input, found finding, chunk []byte, now time.Time) error {
	switch found {
	case newBytes:
		return c.print(c.joiner.Push(in.path, chunk, now))
	case rotation:
		if err := c.print(c.joiner.CloseSource(in.path)); err != nil {
			return err
		}
		return c.openSource(in)
	case pipeEnd:
		return c.print(c.joiner.CloseSource(in.path))
	}
	return nil
}

// A pollClock gives the joiner its time, which advances by at most maxStep between two polls. A longer
// gap means that the collector was held up, as by a slow reader of its output, and not that the files
// were quiet.
type pollClock struct {
	now, polled time.Time
	maxStep     time.Duration
}

func newPollClock(quietPeriod time.Duration) *pollClock {
	return &pollClock{now: time.Now(), polled: time.Now(), maxStep: quietPeriod / 4}
}

func (c *pollClock) advance() time.Time {
	c.now, c.polled = c.now.Add(min(time.Since(c.polled), c.maxStep)), time.Now()
	return c.now
}

// A finding is what one poll of an input found.
type finding int

const (
	nothingNew finding = iota
	newBytes
	rotation // The next poll goes on to what was written after it.
	pipeEnd  // The input has ended.
)

// poll returns at once. The chunk is a part of the buffer, and is empty unless it found newBytes.
func (in *input) poll(buffer []byte) (found finding, chunk []byte, err error) {
	// This comes before the read, so that an old file's end is one that was reached after the rotation.
	pathErr := in.openReplacement()

	file := in.files[0]
	rewound, err := file.rewindIfShorter()
	if err != nil {
		return nothingNew, nil, err
	}
	if rewound {
		return rotation, nil, nil
	}

	size, err := file.read(buffer)
	switch {
	case size > 0:
		return newBytes, buffer[:size], err
	case err != io.EOF:
		return nothingNew, nil, err
	case file.isPipe():
		in.dropOldest()
		return pipeEnd, nil, nil
	case len(in.files) > 1:
		in.dropOldest()
		return rotation, nil, nil
	}
	return nothingNew, nil, pathErr
}

func (in *input) dropOldest() {
	in.files[0].Close()
	in.files = in.files[1:]
}

func (in *input) hasEnded() bool { return len(in.files) == 0 }

// openReplacement adds the file that the path names, if there's one and it's new.
func (in *input) openReplacement() error {
	newest := in.files[len(in.files)-1]
	if newest.isPipe() {
		return nil
	}
	info, err := os.Stat(in.path)
	if err == nil && !os.SameFile(info, newest.info) {
		err = in.open()
	}
	if errors.Is(err, os.ErrNotExist) || errors.Is(err, syscall.ENOTDIR) {
		return nil
	}
	return err
}
