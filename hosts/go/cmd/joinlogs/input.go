package main

import (
	"cmp"
	"errors"
	"fmt"
	"io"
	"os"
	"syscall"
)

// An input is a path that's being read, and so is one source.
type input struct {
	path string
	// The regular file that the events are written to, or nil. Reading that would never end.
	output os.FileInfo
	// The files that the path has named and that haven't ended, oldest first.
	files []*logFile
}

// follow reads what has been added. It returns io.EOF at a rotation, and then goes on to what was
// written after it. It also does at a pipe's end, which leaves the input with no files.
func (in *input) follow(buffer []byte) (int, error) {
	// This comes before the read, so that an old file's end is one that was reached after the rotation.
	pathErr := in.openReplacement()

	file := in.files[0]
	if rewound, err := file.rewindIfShorter(); rewound || err != nil {
		return 0, cmp.Or(err, io.EOF)
	}
	size, err := file.read(buffer)
	if err != io.EOF {
		return size, err
	}
	if len(in.files) == 1 && !file.isPipe() {
		return 0, pathErr
	}
	file.Close()
	in.files = in.files[1:]
	return 0, io.EOF
}

// openReplacement adds the file that the path names, if there's one and it's new.
func (in *input) openReplacement() error {
	newest := in.files[len(in.files)-1]
	if newest.isPipe() {
		return nil
	}
	info, err := os.Stat(in.path)
	if err == nil && !os.SameFile(info, newest.info) {
		err = in.open()
	}
	if errors.Is(err, os.ErrNotExist) || errors.Is(err, syscall.ENOTDIR) {
		return nil
	}
	return err
}

func (in *input) open() error {
	// Without O_NONBLOCK, opening a pipe or reading it would wait for its writer.
	file, err := os.OpenFile(in.path, os.O_RDONLY|syscall.O_NONBLOCK, 0)
	if err != nil {
		return err
	}
	info, err := file.Stat()
	if err == nil && os.SameFile(info, in.output) {
		err = fmt.Errorf("%s is also the output", in.path)
	}
	if err != nil {
		file.Close()
		return err
	}
	in.files = append(in.files, &logFile{File: file, info: info})
	return nil
}

func (in *input) close() {
	for _, file := range in.files {
		file.Close()
	}
}

type logFile struct {
	*os.File
	info   os.FileInfo // As it was when it was opened.
	offset int64
	// Whether it has ever had a size. A file in /proc has none, however much is read of it.
	hasSize bool
	// Whether a pipe has had any bytes yet, or its end.
	hasBegun bool
}

func (f *logFile) read(buffer []byte) (int, error) {
	if f.isPipe() {
		return f.readPipe(buffer)
	}
	size, err := f.Read(buffer)
	f.offset += int64(size)
	return size, err
}

// rewindIfShorter goes back to the start of a file that has become shorter than what was read of it.
func (f *logFile) rewindIfShorter() (bool, error) {
	info, err := f.Stat()
	if err != nil {
		return false, err
	}
	f.hasSize = f.hasSize || (info.Mode().IsRegular() && info.Size() > 0)
	if !f.hasSize || info.Size() >= f.offset {
		return false, nil
	}
	f.offset, err = f.Seek(0, io.SeekStart)
	return true, err
}
